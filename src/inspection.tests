import ./panics { outcome_of }

const red = Diverted { bag: Bag { id: 0, flight: 0 }, why: :unreadable }
const blue = Diverted { bag: Bag { id: 1, flight: 0 }, why: :out_of_order }

// One desk has the red bag from 10 s to 70 s, and the blue one is waiting.
fn busy_desk() -> Inspection {
  var here = Inspection(Desks { count: 1, seconds: 60 })
  here.admit(blue)
  here.admit(red)
  here.start(red.bag, 10)
  here
}

test "a desk takes no other bag until it has finished" {
  var here = busy_desk()
  expect here.would_finish(70) is none
  expect here.finish(70) == red.bag
  expect here.would_finish(70) == 130 and here.waiting == [blue] and here.ready == [red]
}

test "a desk that doesn't finish on time stops the run" {
  now = each(69, 70, 71)
  outcome = outcome_of(() => {
    var here = busy_desk()
    _ = here.finish(now)
  })

  expect (outcome == "ok") == (now == 70)
}

test "a second inspection of a bag stops the run" {
  outcome = outcome_of(() => {
    var here = busy_desk()
    _ = here.finish(70)
    here.admit(red)
    here.start(red.bag, 70)
  })

  expect outcome == "that bag has already been inspected"
}
