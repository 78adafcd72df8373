// A helper for tests that need odds for some dots.
import ./model { Tally }
import ./nibbles { Nibbles }

pub fn tally_of(dots: Nibbles) -> Tally {
  var tally = Tally()
  tally.count(dots)
  tally
}
