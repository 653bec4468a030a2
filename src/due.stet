// Works out when something that a step lacks is due, from the tokens that are there or coming.
import ./filter { Filter }
import ./floor { TokenId }
import ./gauge { Gauge }
import ./matching { Candidates, Served }
import ./net { Take }
import ./run { Run }
import ./units { Time }

// Returns the first minute at which the take's load would be ready.
pub fn load_time(run: Run, wanted: Take) -> Time? {
  filter = Filter.new(wanted)
  var gauge = Gauge.new()
  for token in run.floor.tokens {
    if token.taken_by is none { gauge.count(filter, token, 1) }
  }

  var time = run.now
  while not gauge.is_load_ready(wanted, time) { time = try gauge.next_change(time) }
  time
}

// Returns when a token is due, for as many of the missing takes as can have one, by their positions
// in `takes`. Each is promised a different token, and never one that the filled takes need.
pub fn token_times(
  run: Run,
  takes: [Take],
  candidates: Candidates<TokenId>,
  served: Served,
) -> Map<Size, Time> {
  Served { filled, missing } = served
  outlook = with_coming_tokens(run, takes, candidates, missing)

  // The filled takes are served first, so only missing ones can go without.
  promised = matching.serve(outlook, filled + missing).filled[filled.size..]
  if promised.is_empty() { return Map() }

  // There's enough for all of those, so the missing ones can choose first, and get the soonest.
  tokens = matching.assign(outlook.only(promised + filled))
    else panic("the takes that go without were left out")

  var times = Map<Size, Time>()
  for turn, at in promised {
    token = run.floor.tokens[tokens[turn]]
    times[at] = Filter.new(takes[at]).first_match(token, token.arrives)
      else panic("a coming token will match")
  }

  times
}

// Returns the candidates with each missing take moved to a new group, whose tokens are still to
// come. Missing takes that shared a group still do.
fn with_coming_tokens(
  run: Run,
  takes: [Take],
  take candidates: Candidates<TokenId>,
  missing: [Size],
) -> Candidates<TokenId> {
  var moved_to = Map<Size, Size>()
  for at in missing {
    group = candidates.group_of_take[at]
    if not moved_to.has(group) {
      moved_to[group] = candidates.lists.size
      candidates.lists.push(coming_tokens(run, takes[at], takes.size))
    }

    candidates.group_of_take[at] = moved_to[group]
  }

  candidates
}

// Returns the first `count` tokens that will begin to match a take, soonest first.
fn coming_tokens(run: Run, wanted: Take, count: Size) -> List<TokenId> {
  filter = Filter.new(wanted)
  var coming = List<(Time, TokenId)>()
  for id: TokenId, token in run.floor.tokens {
    if token.taken_by is not none { continue }

    time = filter.first_match(token, token.arrives) else continue
    if time > run.now { coming.push((time, id)) }
  }

  coming.sort()
  coming.first_items(count).map(((_, id)) => id)
}
