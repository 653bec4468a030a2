// The table of batch histories.
import unicode
import ./floor { Firing, Token, TokenId }
import ./lineage { Batch, Lineage }
import ./pick { ids_of }
import ./production { grams_from }
import ./run { Run }
import ./units { Time, duration_text, time_text, weight_text }

// Each delivery is followed by its parts, and blends come last.
pub fn histories(run: Run, lineage: Lineage) -> Text {
  if lineage.batches.is_empty() { return "The intake has no batches.\n" }

  var rows: List<List<Text>> = [["BATCH", "START", "END", "STEP", "WAITED", "WITH", "RESULT"]]
  for batch in lineage.batches.sorted_by(batch => batch.family) {
    rows.push(origin_row(run, batch))
    for id in batch.tokens {
      if run.floor.tokens[id].taken_by is some(firing) {
        rows.push(firing_row(run, lineage, id, run.floor.firings[firing]))
      }
    }
  }

  unicode.format_table(rows, [])
}

fn origin_row(run: Run, batch: Batch) -> List<Text> {
  token = run.floor.tokens[batch.tokens[0]]
  leaf = token.content.leaf() else panic("a batch is made of leaf")
  age = duration_text(leaf.age(token.arrives))
  origin = if batch.parents.is_empty() { "(intake)" } else { "(made)" }
  result = "{due_mark(run, token.arrives)}{placed_text(run, token)}, {age} old"
  [batch.name, "", time_text(token.arrives), origin, "", batch.parents.join(", "), result]
}

// The result is what became of this batch, and not of any others that the firing took.
fn firing_row(run: Run, lineage: Lineage, own: TokenId, firing: Firing) -> List<Text> {
  floor = run.floor
  name = lineage.name_of(floor, own)
  others = ids_of(firing.picks).filter(id => id != own).map(id => lineage.name_of(floor, id))
  waited = firing.start - floor.tokens[own].arrives

  position = ids_of(firing.picks).find(own) else panic("the firing took this batch")
  var results = List<Text>(), lost: Int = floor.tokens[own].content.grams()
  for id in firing.made {
    token = floor.tokens[id]
    given = grams_from(position, token.sources)
    if given == 0 { continue }

    lost -= given
    if token.content is :waste(_) {
      results.push("{weight_text(given)} in {run.net.places[token.place].name}")
    } else {
      made_name = lineage.name_of(floor, id)
      label = if made_name != name { "{made_name}: " } else { "" }
      results.push("{label}{placed_text(run, token)}")
    }
  }

  if lost > 0 { results.push("{weight_text(lost)} put nowhere") }

  [
    "",
    time_text(firing.start),
    time_text(firing.end),
    run.net.steps[firing.step].name,
    if waited == 0 { "" } else { duration_text(waited) },
    others.join(", "),
    "{due_mark(run, firing.end)}{results.join("; ")}",
  ]
}

// Marks what hadn't happened yet when the run stopped.
fn due_mark(run: Run, time: Time) -> Str {
  if time > run.now { "due: " } else { "" }
}

fn placed_text(run: Run, token: Token) -> Text {
  grade = if token.content is :batch(leaf) { " {leaf.grade}" } else { "" }
  "{weight_text(token.content.grams())}{grade} in {run.net.places[token.place].name}"
}
