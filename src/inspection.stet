// The part of the account that has the bags at inspection.
import ./account { Bag, Diversion }
import ./scenario { DeskCount, Seconds }

// The desks are all alike, and each takes `seconds` over a bag.
pub data Desks { count: DeskCount, seconds: Seconds }

pub data Diverted { bag: Bag, why: Diversion }

pub type Inspection {
  pub readonly desks: Desks?,
  pub readonly waiting: List<Diverted> = [],  // These are in the order that they arrived.
}

pub fn Inspection.new(desks: Desks?) -> Inspection { Inspection { desks } }

// Every bag that's here.
pub fn Inspection.contents(self) -> List<Diverted> { @waiting }

pub spec fn Inspection.copies_of(self, bag: Bag) -> Int { @waiting.count(each => each.bag == bag) }

pub fn Inspection.admit(edit self, diverted: Diverted) {
  claim self == Inspection { ..old self, waiting: old @waiting + [diverted] }

  @waiting.push(diverted)
}
