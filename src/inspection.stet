// The part of the account that has the bags at inspection.
import ./account { Bag, Diversion }

pub data Diverted { bag: Bag, why: Diversion }

pub type Inspection {
  pub readonly waiting: List<Diverted> = [],  // These are in the order that they arrived.
}

pub fn Inspection.new() -> Inspection { Inspection {} }

// Every bag that's here.
pub fn Inspection.contents(self) -> List<Diverted> { @waiting }

pub spec fn Inspection.copies_of(self, bag: Bag) -> Int { @waiting.count(each => each.bag == bag) }

pub fn Inspection.admit(edit self, diverted: Diverted) {
  claim self == Inspection { ..old self, waiting: old @waiting + [diverted] }

  @waiting.push(diverted)
}
