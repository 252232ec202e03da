// Audits the runs of each kind of random store, and tries their tasks in other orders.
import random { Rng }
import ../retrieval
import ./auditor { audit }
import ./random_stores { Draft }

const stores_per_seed = 25

// `share_with_time` is how often the audit gives such a store all the time that it needs.
table Kind   | share_with_time: F64 {
  plain      | 0.0
  desks      | 0.0
  slow_desks | 0.0
  draining   | 0.5
  full       | 0.75
  shuffled   | 0.5
}

fn Kind.draw(self, edit rng: Rng, has_time: Bool) -> Draft {
  match self {
    :plain => random_stores.random_store(edit rng, has_time)
    :desks => random_stores.random_store_with_desks(edit rng, has_time)
    :slow_desks => random_stores.random_store_with_slow_desks(edit rng)
    :draining => random_stores.random_draining_store(edit rng, has_time)
    :full => random_stores.random_full_store(edit rng, has_time)
    :shuffled => random_stores.random_shuffled_store(edit rng, has_time)
  }
}

test "whatever goes wrong, every move is safe and the report is true" (seed: u64) {
  kind = each(Kind.all)
  var rng = random.new(seed)
  for _ in 0..stores_per_seed {
    has_time = rng.chance(kind.share_with_time)
    _ = audit(kind.draw(edit rng, has_time).scenario())
  }
}

test "a run is the same however its tasks are scheduled" (seed: u64) {
  kind = each(Kind.all)
  var rng = random.new(seed)
  starts = List.filled_by(stores_per_seed, _ => kind.draw(edit rng, has_time: false).scenario())
  expect simulate(only: [], () => starts.map(start => retrieval.run(start)))
    == starts.map(start => retrieval.run(start))
}
