// Works out when a token matches a take. Only its age changes as it waits, so it matches for one
// unbroken spell, or never.
import ./condition { AgeRange }
import ./floor { Token }
import ./net { Take }
import ./units { Time }

pub type Filter { pub readonly wanted: Take, pub readonly ages: AgeRange }
  claim @ages.sums_up(@wanted.conditions)

pub fn Filter.new(wanted: Take) -> Filter {
  claim result.wanted == wanted

  Filter { wanted, ages: condition.age_range(wanted.conditions) }
}

// Returns the first minute from `from` on at which the token matches, or none if it never will.
pub fn Filter.first_match(self, token: Token, from: Time) -> Time? {
  claim if result is some(start) { from <= start and token.suits(@wanted, start) }
  claim every time: Time {
    if units.is_between(from, time, result) { not token.suits(@wanted, time) }
  }

  if token.place != @wanted.place { return none }

  start = if token.content is :batch(leaf) { @ages.ripe_time(leaf.plucked, from) } else { from }
  if @wanted.matches(token.content, start) { start } else { none }
}
