// The task of each gate, a lane's or inspection's, which puts reserved bags on the loop.
part of retrieval

fn run_gate(site: Site, gate: Gate) {
  // **Reserved first.** A gate opens only while it holds a reservation, and asks for that bag.
  claim before Plant.release(opened, expected, _) {
    opened == gate and last Control.reserved_bag(gate) returned some(bag) and bag == expected
  }

  // **Once each.** Every try at the gate is recorded, which uses its reservation up, before the
  // gate asks again. It takes a new yes to try again.
  claim before Control.reserved_bag(_) {
    after Plant.release(_, _, _) returned outcome {
      match outcome {
        :released(scan) => Control.record_release(gate, scan) called
        :stuck(_) => gate is :lane(lane) and Control.record_stuck(lane) called
      }
    }
  }

  claim before Plant.release(_, _, _) {
    after Plant.release(_, _, _) returned _ { Control.reserved_bag(gate) returned some(_) }
  }

  // A gate tells the account only what it has just done itself.
  claim before Control.record_release(from, scan, _) {
    from == gate and last Plant.release returned :released(read) and read == scan
  }

  claim before Control.record_stuck(lane, _) {
    gate == :lane(lane) and last Plant.release returned :stuck(_)
  }

  claim before Control.record_cleared(lane, _) { gate == :lane(lane) }

  loop {
    if Control.reserved_bag(gate) is some(bag) {
      release_bag(site, gate, bag)
    } else if not timeline.idle() {
      return
    }
  }
}

fn release_bag(site: Site, gate: Gate, expected: Bag) {
  now = timeline.now() + site.release_seconds
  timeline.sleep_until(now)
  match Plant.release(gate, expected, now) {
    :released(scan) => {
      Control.record_release(gate, scan, now)
      timeline.wake(loop_task)
      timeline.wake(dispatcher_task)
    }
    :stuck(cleared_at) => {
      :lane(lane) = gate else panic("inspection's gate never sticks")
      wait_until_cleared(lane, cleared_at)
    }
  }
}

// The reservation is given back at once, so that a stuck lane doesn't hold up the others.
fn wait_until_cleared(lane: LaneId, cleared_at: Time?) {
  Control.record_stuck(lane, timeline.now())
  timeline.wake(dispatcher_task)

  timeline.sleep_until(cleared_at else return)
  Control.record_cleared(lane, timeline.now())
  timeline.wake(dispatcher_task)
}
