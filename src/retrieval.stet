// Runs a wave. Each gate is a task, as are the loop, the dispatcher and the desks' timer. They work
// the conveyors through `Plant`, share the account through `Control` and take turns by `Turns`.
import ./account { Account, Bag, Gate, LaneId }
import ./controller { Control, Progress }
import ./plant { Conveyors, Plant }
import ./scenario { Scenario }
import ./site { Site, Time }
import ./timeline { Schedule, TaskId, Turns }

part retrieval/dispatcher, retrieval/gates, retrieval/arrivals

const dispatcher_task = 0
const loop_task = 1
const desk_timer_task = 2
const inspection_gate_task = 3
const first_lane_task = 4

fn gate_task(gate: Gate) -> TaskId {
  match gate {
    :lane(id) => first_lane_task + id
    :inspection => inspection_gate_task
  }
}

fn run_task(site: Site, task: TaskId) {
  match task {
    retrieval.dispatcher_task => run_dispatcher()
    retrieval.loop_task => run_loop()
    retrieval.desk_timer_task => run_desk_timer()
    retrieval.inspection_gate_task => run_gate(site, :inspection)
    else => run_gate(site, :lane(task - first_lane_task))
  }
}

// Retrieves the wave's bags, and returns once no desk is working and nothing more can move.
pub fn run(start: Scenario) -> Progress {
  // `run_gate` claims that it has a reservation, and nothing else opens a gate.
  claim never uses Plant.release except [run_gate]

  // Nor does anything else take a reservation away between the gate's question and its opening.
  // `rebook_next` claims that it puts one back.
  claim never uses Account.release except [run_gate]
  claim never uses Account.cancel except [run_gate, Progress.rebook_next]

  // Only the loop's task takes a bag off the loop.
  claim never uses Plant.unload except [run_loop]
  claim never uses Account.arrive except [run_loop]

  with Turns = Schedule(first_lane_task + start.account.lanes.size),
      Plant = Conveyors(start),
      Control = Progress(start) {
    timeline.run(task => run_task(start.site, task))
    Control.snapshot()
  }
}
