// The task that starts each move, and the timer that wakes it when a desk finishes.
part of retrieval

// Rebooks releases, reroutes bags, gives the desks their bags and starts as many releases as
// there's room for, and does so again whenever it's woken. Its turn comes after all that was due in
// that second, such as arrivals.
fn run_dispatcher() {
  // **Mended first.** On each turn, it rebooks until no booking is stale, and then reroutes until
  // no bag can be. Only then does it start a release, or let the clock move on.
  claim before Control.reroute_next(_) {
    last Control.rebook_next returned none
      and after timeline.idle() returned _ { Control.rebook_next called }
  }

  claim before Control.reserve_next(_) {
    last Control.reroute_next returned none
      and after Control.rebook_next(_) returned _ { Control.reroute_next called }
      and after timeline.idle() returned _ { Control.reroute_next called }
  }

  claim before timeline.idle() {
    last Control.reserve_next returned none
      and after timeline.idle() returned _ { Control.reserve_next called }
  }

  loop {
    while Control.rebook_next(timeline.now()) is not none {}
    while Control.reroute_next(timeline.now()) is not none {}
    turn_over_desks(timeline.now())
    while Control.reserve_next(timeline.now()) is some(gate) { timeline.wake(gate_task(gate)) }

    if not timeline.idle() { return }
  }
}

fn turn_over_desks(now: Time) {
  while Plant.finish_inspection(now) is some(bag) { Control.record_inspection(bag, now) }
  while Control.assign_desk(now) is some(bag) { Plant.start_inspection(bag, now) }
  if Plant.next_finish() is not none { timeline.wake(desk_timer_task) }
}

// Wakes the dispatcher when the next desk finishes. The desks all take the same time, so they
// finish in the order that they started.
fn run_desk_timer() {
  while timeline.idle() {
    timeline.sleep_until(Plant.next_finish() else panic("it's only woken while a desk is working"))
    timeline.wake(dispatcher_task)
  }
}
