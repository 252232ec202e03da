// The site's flights, names and timings, which don't change during a run, and how time is counted.

// A time is a number of seconds from the start of the run.
pub type Time = Int

const max_seconds = 4_000_000_000  // This is over a century, and keeps sums of times in range.

pub type InputTime = Time where 0 <= it <= max_seconds
pub type Seconds = Int where 1 <= it <= max_seconds

// The deadline of a bag that's going back to storage from inspection.
pub const after_every_flight = max_seconds + 1

claim every flight: Flight { flight.closes < after_every_flight }

// A bag may reach the flight up to and including the second when it `closes`.
pub data Flight { name: Text, closes: InputTime, is_in_wave: Bool }

// Each list is indexed by id.
pub data Site {
  release_seconds: Seconds,  // How long a gate takes to move one bag onto the loop.
  ride_seconds: Seconds,     // How long a bag is on the loop after that.
  flights: List<Flight>,
  lane_names: List<Text>,
  tags: List<Text>,
}

// When a release begins, when it ends with the bag on the loop, and when that bag is due off it.
pub data Timing { begins: Time, ends: Time, due: Time }

pub fn Site.timing(self, begins: Time) -> Timing {
  ends = begins + @release_seconds
  Timing { begins, ends, due: ends + @ride_seconds }
}
