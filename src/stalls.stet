// Explains why each step that can't fire can't.
import ./condition { age_range }
import ./lineage { Lineage }
import ./matching
import ./net { StepId, Take }
import ./run { Run }
import ./token { Leaf }
import ./units { Time }

// A stalled step is holding up leaf, and an idle one isn't. `lacks` has a sentence for each take
// that can't be filled.
pub data Standstill { step: StepId, is_stalled: Bool, lacks: List<Text> }

pub fn standstills(run: Run, lineage: Lineage) -> List<Standstill> {
  var found = List<Standstill>()
  for id: StepId, step in run.net.steps {
    missing = matching.unfilled(run.queues.candidates(id, run.now))
    if missing.is_empty() { continue }

    found.push(Standstill {
      step: id,
      is_stalled: step.takes.any(wanted => holds_up_leaf(run, wanted)),
      lacks: missing.map(at => lack_text(run, lineage, step.takes[at])),
    })
  }

  found
}

// A take holds up a batch in its place if it wants that batch, or if no step does. Leaf that's only
// queuing for some other step doesn't count.
fn holds_up_leaf(run: Run, wanted: Take) -> Bool {
  run.waiting_in(wanted.place).any(id => {
    token = run.floor.tokens[id]
    is_wanted = run.net.steps.any(step => step.takes.any(other => token.can_fill(other, run.now)))
    token.content is :batch(_) and (token.can_fill(wanted, run.now) or not is_wanted)
  })
}

fn lack_text(run: Run, lineage: Lineage, wanted: Take) -> Text {
  var text = "{wanted.name} from {run.net.places[wanted.place].name}"
  if not wanted.conditions.is_empty() {
    text += " where {wanted.conditions.map(condition => condition.text()).join(" and ")}"
  }

  text += ": {shortage_text(run, lineage, wanted)}"
  if next_due(run, wanted) is some(time) { text += "; one is due at {units.time_text(time)}" }
  text
}

fn shortage_text(run: Run, lineage: Lineage, wanted: Take) -> Text {
  present = run.waiting_in(wanted.place)
  oldest = present.first() else return "none is there"
  suitable = present.filter(id => run.floor.tokens[id].can_fill(wanted, run.now))
  if not suitable.is_empty() {
    names = suitable.map(id => lineage.name_of(run.floor, id)).join(", ")
    return "the step already needs {names}"
  }

  leaf = run.floor.tokens[oldest].content.leaf() else panic("any machine would have matched")
  misfit = "{lineage.name_of(run.floor, oldest)} {misfit_text(leaf, wanted, run.now)}"
  if present.size == 1 { misfit } else { "{misfit}, and no other batch there matches either" }
}

// Describes the leaf in the ways that it fails the take's conditions.
fn misfit_text(leaf: Leaf, wanted: Take, now: Time) -> Text {
  var facts = List<Text>()
  for condition in wanted.conditions {
    if condition.holds(leaf, now) { continue }
    _ = facts.push_unique(match condition {
      :grade(_) => "is {leaf.grade}"
      :weight(_, _) => "weighs {units.weight_text(leaf.grams)}"
      :age(_, _) => "is {units.duration_text(leaf.age(now))} old"
    })
  }

  facts.join(" and ")
}

// Returns the next time at which a token will match, because it arrives or becomes old enough.
fn next_due(run: Run, wanted: Take) -> Time? {
  youngest = age_range(wanted.conditions).youngest
  var times = List<Time>()
  for token in run.floor.tokens {
    var time = token.arrives
    if youngest is some(age) and token.content is :batch(leaf) {
      time = max(time, leaf.plucked + age)
    }

    if time > run.now and token.can_fill(wanted, time) { times.push(time) }
  }

  times.min()
}
