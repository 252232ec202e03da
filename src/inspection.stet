// The part of the account that has the bags at inspection. A bag waits for a desk, is inspected
// there, and is then ready to come back.
import ./account { Bag, Diversion }
import ./site { Seconds, Time }

pub type DeskCount = Int where it >= 1, "must be at least 1"

// The desks are all alike, and each takes `seconds` over a bag.
pub data Desks { count: DeskCount, seconds: Seconds }

pub data Diverted { bag: Bag, why: Diversion }

pub data AtDesk { diverted: Diverted, until: Time }

// A bag joins each list at its end.
pub type Inspection {
  pub readonly desks: Desks?,
  pub readonly waiting: List<Diverted> = [],
  pub readonly at_desks: List<AtDesk> = [],
  pub readonly ready: List<Diverted> = [],
  pub readonly taken: Set<Bag> = Set(),  // Every bag that a desk has ever taken.
}
  // **One bag to a desk.**
  claim if @desks is some(desks) { @at_desks.size <= desks.count } else { @at_desks.is_empty() }

  // **No shortcut.** Only `start` gives a desk a bag, and only `finish` makes one ready.
  claim every method { @desks == old @desks }
  claim every method except [start] { @taken == old @taken }
  claim every method except [start, finish] { @at_desks == old @at_desks }
  claim every method except [finish] {
    every each in @ready { (old @ready).has(each) }
  }

pub fn Inspection.new(desks: Desks?) -> Inspection { Inspection { desks } }

// Every bag that's here.
pub fn Inspection.contents(self) -> List<Diverted> {
  @waiting + @at_desks.map(desk => desk.diverted) + @ready
}

pub spec fn Inspection.copies_of(self, bag: Bag) -> Int {
  @waiting.count(each => each.bag == bag)
    + @at_desks.count(desk => desk.diverted.bag == bag)
    + @ready.count(each => each.bag == bag)
}

pub fn Inspection.is_ready(self, bag: Bag) -> Bool { @ready.any(each => each.bag == bag) }

pub fn Inspection.admit(edit self, diverted: Diverted) {
  claim @waiting == old @waiting + [diverted] and @ready == old @ready

  @waiting.push(diverted)
}

pub fn Inspection.free_desks(self) -> Int { (@desks?.count else 0) - @at_desks.size }

// When a free desk would finish with a bag that it took now, or none if no desk is free.
pub fn Inspection.would_finish(self, now: Time) -> Time? {
  desks = try @desks
  if @at_desks.size < desks.count { now + desks.seconds } else { none }
}

// Moves a waiting bag to a free desk.
pub fn Inspection.start(edit self, bag: Bag, now: Time) {
  claim @at_desks.last() is some(desk)
    and @at_desks == old @at_desks + [desk]
    and desk.diverted.bag == bag
    and is_permutation(old @waiting, @waiting + [desk.diverted])

  // **Full time.** The desk has the bag for all of its seconds.
  claim @desks is some(desks) and @at_desks.last()?.until == now + desks.seconds

  // **Only once.** No desk has had this bag before.
  claim not (old @taken).has(bag)
  claim every other: Bag {
    @taken.has(other) == (other == bag or (old @taken).has(other))
  }

  until = @would_finish(now) else panic("no desk is free")
  at = @waiting.find_where(each => each.bag == bag) else panic("that bag isn't waiting")

  // A bag comes back with a readable tag, and is never in the way again, so this shouldn't happen.
  if not @taken.add(bag) { panic("that bag has already been inspected") }
  @at_desks.push(AtDesk { diverted: @waiting.remove(at), until })
}

// Frees the desk that started first, and returns its bag.
pub fn Inspection.finish(edit self, now: Time) -> Bag {
  require @at_desks.first()?.until == now

  spec done = old @at_desks[0].diverted
  claim result == done.bag
  claim self == Inspection { ..old self, at_desks: old @at_desks[1..], ready: old @ready + [done] }

  diverted = @at_desks.remove(0).diverted
  @ready.push(diverted)
  diverted.bag
}

// Takes an inspected bag away, from anywhere in the line.
pub fn Inspection.release(edit self, bag: Bag) {
  claim old @is_ready(bag)
  claim @waiting == old @waiting
  claim every other: Bag {
    @copies_of(other) == (old self).copies_of(other) - Int(other == bag)
  }

  at = @ready.find_where(each => each.bag == bag) else panic("that bag hasn't been inspected")
  _ = @ready.remove(at)
}
