// Explains why each step that can't fire can't.
import ./due
import ./lineage { Lineage }
import ./matching
import ./net { StepId, Take }
import ./run { Run }
import ./token { Leaf }
import ./units { Time, weight_text }

// A take that can't be filled. `text` says what it asks for and why it can't have that, and `due`
// is when a token or a load is expected for it.
pub data Lack { text: Text, due: Time? }

// A stalled step is holding up leaf, and an idle one isn't.
pub data Standstill { step: StepId, is_stalled: Bool, lacks: List<Lack> }

pub fn standstills(run: Run, lineage: Lineage) -> List<Standstill> {
  var found = List<Standstill>()
  for id: StepId, step in run.net.steps {
    lacks = lacks_of(run, lineage, id)
    if lacks.is_empty() { continue }

    is_stalled = step.takes.any(wanted => holds_up_leaf(run, wanted))
    found.push(Standstill { step: id, is_stalled, lacks })
  }

  found
}

// Returns what a step lacks, in the order of its takes.
fn lacks_of(run: Run, lineage: Lineage, step: StepId) -> List<Lack> {
  takes = run.net.steps[step].takes

  // Only the ordinary takes compete for tokens. A load has its place to itself, and is lacked until
  // it's ready, however many batches match.
  ordinary = List.filled_by(takes.size, at => Size(at)).filter(at => takes[at].load is none)
  candidates = run.queues.candidates(step, run.now)
  served = matching.serve(candidates, ordinary)
  token_times = due.token_times(run, takes, candidates, served)

  var lacks = List<Lack>()
  for at, wanted in takes {
    if served.missing.has(at) {
      lacks.push(Lack { text: lack_text(run, lineage, wanted), due: token_times.get(at) })
    } else if not run.queues.is_load_ready(step, at, run.now) {
      lacks.push(Lack { text: lack_text(run, lineage, wanted), due: due.load_time(run, wanted) })
    }
  }

  lacks
}

// A take holds up a batch in its place if it wants that batch, or if no step does. Leaf that's only
// queuing for some other step doesn't count.
fn holds_up_leaf(run: Run, wanted: Take) -> Bool {
  run.waiting_in(wanted.place).any(id => {
    token = run.floor.tokens[id]
    is_wanted = run.net.steps.any(step => step.takes.any(other => token.can_fill(other, run.now)))
    token.content is :batch(_) and (token.can_fill(wanted, run.now) or not is_wanted)
  })
}

fn lack_text(run: Run, lineage: Lineage, wanted: Take) -> Text {
  var text = "{wanted.name} from {run.net.places[wanted.place].name}"
  if wanted.load is some(limits) {
    text = "{weight_text(limits.least)} to {weight_text(limits.most)} of {text}"
  }

  if not wanted.conditions.is_empty() {
    text += " where {wanted.conditions.map(condition => condition.text()).join(" and ")}"
  }

  "{text}: {reason_text(run, lineage, wanted)}"
}

fn reason_text(run: Run, lineage: Lineage, wanted: Take) -> Text {
  present = run.waiting_in(wanted.place)
  oldest = present.first() else return "none is there"
  suitable = present.filter(id => run.floor.tokens[id].can_fill(wanted, run.now))
  if not suitable.is_empty() {
    if wanted.load is not none {
      grams = suitable.sum(id => Int(run.floor.tokens[id].content.grams()))
      return "only {weight_text(grams)} matches"
    }

    names = suitable.map(id => lineage.name_of(run.floor, id)).join(", ")
    return "the step already needs {names}"
  }

  leaf = run.floor.tokens[oldest].content.leaf() else panic("any machine would have matched")
  misfit = "{lineage.name_of(run.floor, oldest)} {misfit_text(leaf, wanted, run.now)}"
  if present.size == 1 { misfit } else { "{misfit}, and no other batch there matches either" }
}

// Describes the leaf in the ways that it fails the take's conditions.
fn misfit_text(leaf: Leaf, wanted: Take, now: Time) -> Text {
  var facts = List<Text>()
  for condition in wanted.conditions {
    if condition.holds(leaf, now) { continue }
    _ = facts.push_unique(match condition {
      :grade(_) => "is {leaf.grade}"
      :weight(_, _) => "weighs {weight_text(leaf.grams)}"
      :age(_, _) => "is {units.duration_text(leaf.age(now))} old"
    })
  }

  facts.join(" and ")
}
