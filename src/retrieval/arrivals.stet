// The loop's task, which unloads each bag as it reaches its destination.
part of retrieval

fn run_loop() {
  // **As booked.** Each bag is unloaded where the account is sending it, and that's recorded, with
  // what inspection found, before the next one is looked at.
  claim before Plant.unload(to, _) {
    last Control.next_stop returned stop
      and stop == to
      and after Plant.unload(_, _) returned _ { Control.next_stop called }
  }

  claim before Control.next_stop() {
    after Plant.unload(_, time) returned found { Control.record_arrival(found, time) called }
  }

  // **Once each.** The account records an arrival only for a bag that has just been unloaded.
  claim before Control.record_arrival(found, time) {
    last Plant.unload(_, time) returned unloaded
      and unloaded == found
      and after Control.record_arrival(_, _) returned _ { Plant.unload called }
  }

  while timeline.idle() {
    while Plant.next_arrival() is some(time) {
      if time > timeline.now() { timeline.sleep_until(time) }
      now = timeline.now()
      identified = Plant.unload(Control.next_stop(), now)
      Control.record_arrival(identified, now)
      timeline.wake(dispatcher_task)
    }
  }
}
