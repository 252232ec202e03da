// Audits the runs of random stores, and tries their tasks in other orders.
import random
import ../retrieval
import ./auditor { audit }
import ./random_stores {
  random_draining_store, random_full_store, random_shuffled_store, random_store,
  random_store_with_desks, random_store_with_slow_desks,
}

const stores_per_seed = 10

test "whatever goes wrong, every move is safe and the report is true" (seed: u64) {
  var rng = random.new(seed)
  for _ in 0..stores_per_seed { _ = audit(random_store(edit rng, has_time: false)) }
}

test "with desks too, every move is safe and the report is true" (seed: u64) {
  var rng = random.new(seed)
  for _ in 0..stores_per_seed {
    _ = audit(random_store_with_desks(edit rng, has_time: false))
  }
}

test "with too few desks, every move is safe and the report is true" (seed: u64) {
  var rng = random.new(seed)
  for _ in 0..stores_per_seed { _ = audit(random_store_with_slow_desks(edit rng)) }
}

test "with draining lanes too, every move is safe and the report is true" (seed: u64) {
  var rng = random.new(seed)
  for _ in 0..stores_per_seed {
    _ = audit(random_draining_store(edit rng, has_time: rng.chance(0.5)))
  }
}

test "with full lanes draining, every move is safe and the report is true" (seed: u64) {
  var rng = random.new(seed)
  for _ in 0..stores_per_seed { _ = audit(random_full_store(edit rng)) }
}

test "with many bags misplaced, every move is safe and the report is true" (seed: u64) {
  var rng = random.new(seed)
  for _ in 0..stores_per_seed { _ = audit(random_shuffled_store(edit rng)) }
}

test "a run is the same however its tasks are scheduled" (seed: u64) {
  var rng = random.new(seed)
  start = random_store(edit rng, has_time: false)
  expect simulate(only: [], () => retrieval.run(start)) == retrieval.run(start)
}

test "a run with desks is the same however its tasks are scheduled" (seed: u64) {
  var rng = random.new(seed)
  start = random_store_with_desks(edit rng, has_time: false)
  expect simulate(only: [], () => retrieval.run(start)) == retrieval.run(start)
}

test "a run with draining lanes is the same however its tasks are scheduled" (seed: u64) {
  var rng = random.new(seed)
  start = random_draining_store(edit rng, has_time: false)
  expect simulate(only: [], () => retrieval.run(start)) == retrieval.run(start)
}
