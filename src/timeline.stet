// A simulated clock for a group of tasks. Time moves on only when they're all waiting, and those
// that are due in the same second go in the order that they asked. So an hour's work takes no real
// waiting, and its result doesn't depend on how busy the computer is.
import tasks
import ./site { Time }

pub type TaskId = Size

pub shared port Turns = Schedule {
  task_count,
  time,
  current,
  signal,
  may_go,
  set_alarm,
  set_idle,
  wake,
  pass,
}

// `order` breaks ties between alarms for the same second.
type Alarm { time: Time, order: Int, task: TaskId }

fn rings_before(a: Alarm, b: Alarm) -> Bool { (a.time, a.order) < (b.time, b.order) }

pub type Schedule {
  signals: List<tasks.Notify>,
  is_idle: List<Bool>,
  alarms: Heap<Alarm> = Heap(),
  alarms_set: Int = 0,
  now: Time = 0,
  running: TaskId? = none,  // This is none again once no task has anything left to do.
}

pub fn Schedule.new(count: Size) -> Schedule {
  var schedule = Schedule {
    signals: List.filled_by(count, _ => tasks.Notify.new()),
    is_idle: List.filled(count, false),
  }

  for task in 0..count { schedule.set_alarm(task, 0) }
  schedule.pass()
  schedule
}

fn Schedule.task_count(self) -> Size { @signals.size }
fn Schedule.time(self) -> Time { @now }
fn Schedule.current(self) -> TaskId? { @running }
fn Schedule.signal(self, task: TaskId) -> tasks.Notify { @signals[task] }
fn Schedule.may_go(self, task: TaskId) -> Bool { @running is none or @running == task }
fn Schedule.set_idle(edit self, task: TaskId) { @is_idle[task] = true }

fn Schedule.set_alarm(edit self, task: TaskId, time: Time) {
  require time >= @now

  @alarms.push(Alarm { time, order: @alarms_set, task }, rings_before)
  @alarms_set += 1
}

fn Schedule.wake(edit self, task: TaskId) {
  if replace(edit @is_idle[task], false) { @set_alarm(task, @now) }
}

// Gives the turn to the task that's due next. If there's none, the idle tasks are told to finish.
fn Schedule.pass(edit self) {
  if @alarms.pop(rings_before) is some(alarm) {
    @now = alarm.time
    @running = alarm.task
    @signals[alarm.task].wake_all()
  } else if @running.take() is not none {
    for signal in @signals { signal.wake_all() }
  }
}

fn wait_for_turn(task: TaskId) {
  if not Turns.signal(task).wait_until(forever, () => Turns.may_go(task)) {
    panic("nothing cancels a run")
  }
}

fn current_task() -> TaskId {
  Turns.current() else panic("no task waits after the run has ended")
}

pub fn now() -> Time { Turns.time() }

pub fn sleep_until(time: Time) {
  task = current_task()
  Turns.set_alarm(task, time)
  Turns.pass()
  wait_for_turn(task)
}

// Waits until another task calls `wake`. Returns false if none ever will, since they're all idle.
pub fn idle() -> Bool {
  task = current_task()
  Turns.set_idle(task)
  Turns.pass()
  wait_for_turn(task)
  Turns.current() is not none
}

// Does nothing unless the task is idle, so a task has to look for work before it calls `idle`.
pub fn wake(task: TaskId) { Turns.wake(task) }

// Runs each of the schedule's tasks. They start at time 0, in the order of their ids.
pub fn run(work: concurrent fn(TaskId)) {
  tasks.each_index(Turns.task_count(), task => {
    wait_for_turn(task)
    work(task)
    Turns.pass()
  })
}
