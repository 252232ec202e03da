import ./panics { outcome_of }
import ./samples { Store }

test "a bag that doesn't arrive when it's due stops the run" {
  now = each(34, 35, 36)
  outcome = outcome_of(() => {
    var progress = Progress(Store { lanes: ["A1"] }.scenario())
    _ = progress.reserve_next(0)
    progress.record_release(:lane(0), :read_as(progress.account.bags[0]), 5)
    progress.record_arrival(none, now)
  })

  expect (outcome == "ok") == (now == 35)
}
