shared port Diary = Entries { note, read }

type Entries { lines: List<Text> = [] }

fn Entries.note(edit self, time: Time, line: Str) { @lines.push("{time} {line}") }
fn Entries.read(self) -> List<Text> { @lines }

with Diary = Entries {}

test "sleeps overlap, and ties go to the task that asked first" with Turns = Schedule(3) {
  simulate(only: [], () => run(task => {
    for _ in 0..2 {
      sleep_until(now() + [30, 10, 20][task])
      Diary.note(now(), "task {task}")
    }
  }))

  expect Diary.read()
    == ["10 task 1", "20 task 2", "20 task 1", "30 task 0", "40 task 2", "60 task 0"]
}

test "an idle task runs when it's woken, and ends when all the others have"
    with Turns = Schedule(2) {
  simulate(only: [], () => run(task => {
    if task == 0 {
      while idle() { Diary.note(now(), "woken") }
      Diary.note(now(), "done")
    } else {
      sleep_until(7)
      wake(0)
      wake(0)
      sleep_until(9)
    }
  }))

  expect Diary.read() == ["7 woken", "9 done"]
}
