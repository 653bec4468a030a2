// Explains why each step that can't fire can't.
import ./filter { Filter }
import ./floor { Token, TokenId }
import ./gauge { Gauge }
import ./lineage { Lineage }
import ./matching { Candidates }
import ./net { StepId, Take }
import ./run { Run }
import ./token { Leaf }
import ./units { Time, weight_text }

// A take that can't be filled. `text` says what it asks for and why it can't have that, and `due`
// is when a token or a load is expected for it.
pub data Lack { text: Text, due: Time? }

// A stalled step is holding up leaf, and an idle one isn't.
pub data Standstill { step: StepId, is_stalled: Bool, lacks: List<Lack> }

pub fn standstills(run: Run, lineage: Lineage) -> List<Standstill> {
  var found = List<Standstill>()
  for id: StepId, step in run.net.steps {
    var candidates = run.queues.candidates(id, run.now)
    for at, group in candidates.group_of_take {
      if not run.queues.is_load_ready(id, at, run.now) { candidates.lists[group].clear() }
    }

    missing = matching.unfilled(candidates).takes
    if missing.is_empty() { continue }

    due = due_times(run, step.takes, candidates, missing)
    found.push(Standstill {
      step: id,
      is_stalled: step.takes.any(wanted => holds_up_leaf(run, wanted)),
      lacks: missing.map(at => Lack {
        text: lack_text(run, lineage, step.takes[at]),
        due: due.get(at),
      }),
    })
  }

  found
}

// A take holds up a batch in its place if it wants that batch, or if no step does. Leaf that's only
// queuing for some other step doesn't count.
fn holds_up_leaf(run: Run, wanted: Take) -> Bool {
  run.waiting_in(wanted.place).any(id => {
    token = run.floor.tokens[id]
    is_wanted = run.net.steps.any(step => step.takes.any(other => token.can_fill(other, run.now)))
    token.content is :batch(_) and (token.can_fill(wanted, run.now) or not is_wanted)
  })
}

fn lack_text(run: Run, lineage: Lineage, wanted: Take) -> Text {
  var text = "{wanted.name} from {run.net.places[wanted.place].name}"
  if wanted.load is some(limits) {
    text = "{weight_text(limits.least)} to {weight_text(limits.most)} of {text}"
  }

  if not wanted.conditions.is_empty() {
    text += " where {wanted.conditions.map(condition => condition.text()).join(" and ")}"
  }

  "{text}: {reason_text(run, lineage, wanted)}"
}

fn reason_text(run: Run, lineage: Lineage, wanted: Take) -> Text {
  present = run.waiting_in(wanted.place)
  oldest = present.first() else return "none is there"
  suitable = present.filter(id => run.floor.tokens[id].can_fill(wanted, run.now))
  if not suitable.is_empty() {
    if wanted.load is not none {
      grams = suitable.sum(id => Int(run.floor.tokens[id].content.grams()))
      return "only {weight_text(grams)} matches"
    }

    names = suitable.map(id => lineage.name_of(run.floor, id)).join(", ")
    return "the step already needs {names}"
  }

  leaf = run.floor.tokens[oldest].content.leaf() else panic("any machine would have matched")
  misfit = "{lineage.name_of(run.floor, oldest)} {misfit_text(leaf, wanted, run.now)}"
  if present.size == 1 { misfit } else { "{misfit}, and no other batch there matches either" }
}

// Describes the leaf in the ways that it fails the take's conditions.
fn misfit_text(leaf: Leaf, wanted: Take, now: Time) -> Text {
  var facts = List<Text>()
  for condition in wanted.conditions {
    if condition.holds(leaf, now) { continue }
    _ = facts.push_unique(match condition {
      :grade(_) => "is {leaf.grade}"
      :weight(_, _) => "weighs {weight_text(leaf.grams)}"
      :age(_, _) => "is {units.duration_text(leaf.age(now))} old"
    })
  }

  facts.join(" and ")
}

// Returns when a token or a load is due, for as many of the missing takes as can have one. Each is
// promised a different token, and never one that the step's other takes can't do without.
fn due_times(
  run: Run,
  takes: [Take],
  candidates: Candidates<TokenId>,
  missing: [Size],
) -> Map<Size, Time> {
  var present = List<List<TokenId>>()
  for at, group in candidates.group_of_take {
    if not missing.has(at) { present.push(candidates.lists[group]) }
  }

  // A load has its place to itself, so it competes with no other take.
  var times = Map<Size, Time>(), ordinary = List<Size>()
  for at in missing {
    if takes[at].load is none {
      ordinary.push(at)
    } else if load_ready_time(run, takes[at]) is some(time) {
      times[at] = time
    }
  }

  coming = ordinary.map(at => first_due(run, takes[at], takes.size))
  unserved = matching.unfilled(Candidates(present + coming)).takes.map(at => at - present.size)
  served = List.filled_by(ordinary.size, at => at).filter(at => not unserved.has(at))
  if served.is_empty() { return times }

  // The missing takes choose first, so that they get the soonest tokens.
  promised = matching.assign(Candidates(served.map(at => copy coming[at]) + present))
    else panic("the takes that go without were left out")

  for turn, at in served.map(each => ordinary[each]) {
    token = run.floor.tokens[promised[turn]]
    times[at] = Filter.new(takes[at]).first_match(token, token.arrives) else panic("it's due")
  }

  times
}

// Returns the first minute at which the leaf that's there or due would make a load ready.
fn load_ready_time(run: Run, wanted: Take) -> Time? {
  filter = Filter.new(wanted)
  var gauge = Gauge.new()
  for token in run.floor.tokens {
    if token.taken_by is none { gauge.count(filter, token, 1) }
  }

  var time = run.now
  while not gauge.is_load_ready(wanted, time) { time = try gauge.next_change(time) }
  time
}

// Returns the first `count` tokens that will begin to match a take, soonest first.
fn first_due(run: Run, wanted: Take, count: Size) -> List<TokenId> {
  filter = Filter.new(wanted)
  var due = List<(Time, TokenId)>()
  for id: TokenId, token in run.floor.tokens {
    if token.taken_by is not none { continue }

    time = filter.first_match(token, token.arrives) else continue
    if time > run.now { due.push((time, id)) }
  }

  due.sort()
  due.first_items(count).map(((_, id)) => id)
}
