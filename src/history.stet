// The table of batch histories.
import unicode
import ./floor { Firing, Token, TokenId }
import ./lineage { Batch, Lineage, Loading }
import ./production { grams_from }
import ./run { Run }
import ./units { Time, duration_text, time_text, weight_text }

// Each delivery is followed by its parts, and loads and blends come last.
pub fn histories(run: Run, lineage: Lineage) -> Text {
  if lineage.batches.is_empty() { return "The intake has no batches.\n" }

  var rows: List<List<Text>> = [["BATCH", "START", "END", "STEP", "WAITED", "WITH", "RESULT"]]
  for batch in lineage.batches.sorted_by(batch => batch.family) {
    if batch.loading is some(boxed) {
      loading = boxed.value
      rows.push(load_origin_row(run, batch, loading))
      rows.push(firing_row(run, lineage, run.floor.firings[loading.firing], loading.position))
    } else {
      rows.push(origin_row(run, batch))
    }

    for id in batch.tokens {
      taker = run.floor.tokens[id].taken_by else continue
      if lineage.load_with(id) is some(load) {
        rows.push(loaded_row(run, id, load))
        continue
      }

      firing = run.floor.firings[taker]
      position = firing.picks.find(:whole(id)) else panic("the firing took this batch")
      rows.push(firing_row(run, lineage, firing, position))
    }
  }

  unicode.format_table(rows, [])
}

fn origin_row(run: Run, batch: Batch) -> List<Text> {
  token = run.floor.tokens[batch.tokens[0]]
  leaf = token.content.leaf() else panic("a batch is made of leaf")
  age = duration_text(leaf.age(token.arrives))
  origin = if batch.parents.is_empty() { "(intake)" } else { "(made)" }
  result = "{due_mark(run, token.arrives)}{placed_text(run, token)}, {age} old"
  [batch.name, "", time_text(token.arrives), origin, "", batch.parents.join(", "), result]
}

fn load_origin_row(run: Run, batch: Batch, loading: Loading) -> List<Text> {
  firing = run.floor.firings[loading.firing]
  place = run.net.places[run.net.steps[firing.step].takes[loading.position].place]
  leaf = run.floor.leaf_of(loading.load)
  age = duration_text(leaf.age(firing.start))
  result = "{weight_text(leaf.grams)} from {place.name}, {age} old"
  [batch.name, "", time_text(firing.start), "(made)", "", abridged(batch.parents), result]
}

const max_named_batches = 5

// Naming all of a large load's batches would widen every row of the table.
fn abridged(names: [Text]) -> Text {
  named = names.first_items(max_named_batches).join(", ")
  others = names.size - max_named_batches
  if others > 0 { "{named} and {others.with_commas()} more" } else { named }
}

fn loaded_row(run: Run, own: TokenId, into: Batch) -> List<Text> {
  loading = (into.loading else panic("the batch is a load")).value
  token = run.floor.tokens[own]
  time = run.floor.firings[loading.firing].start
  stays = loading.load.left_of(own)

  var result = "{weight_text(token.content.grams() - stays)} into {into.name}"
  if stays > 0 { result += "; {weight_text(stays)} stays" }
  ["", "", time_text(time), "(loaded)", wait_text(time - token.waiting_since()), "", result]
}

// The result is what became of the batch or the load at `position`, and not of any others that the
// firing took.
fn firing_row(run: Run, lineage: Lineage, firing: Firing, position: Size) -> List<Text> {
  floor = run.floor
  var others = firing.picks.map(pick => lineage.name_of_pick(floor, pick))
  name = others.remove(position)
  (grams, came) = match firing.picks[position] {
    :whole(id) => (floor.tokens[id].content.grams(), floor.tokens[id].waiting_since())
    :load(load) => (load.grams, firing.start)
  }

  var results = List<Text>(), lost: Int = grams
  for id in firing.made {
    token = floor.tokens[id]
    given = grams_from(position, token.sources)
    if given == 0 { continue }

    lost -= given
    if token.content is :waste(_) {
      results.push("{weight_text(given)} in {run.net.places[token.place].name}")
    } else {
      made_name = lineage.name_of(floor, id)
      label = if made_name != name { "{made_name}: " } else { "" }
      results.push("{label}{placed_text(run, token)}")
    }
  }

  if lost > 0 { results.push("{weight_text(lost)} put nowhere") }

  [
    "",
    time_text(firing.start),
    time_text(firing.end),
    run.net.steps[firing.step].name,
    wait_text(firing.start - came),
    others.join(", "),
    "{due_mark(run, firing.end)}{results.join("; ")}",
  ]
}

fn wait_text(minutes: Int) -> Text {
  if minutes == 0 { "" } else { duration_text(minutes) }
}

// Marks what hadn't happened yet when the run stopped.
fn due_mark(run: Run, time: Time) -> Str {
  if time > run.now { "due: " } else { "" }
}

fn placed_text(run: Run, token: Token) -> Text {
  grade = if token.content is :batch(leaf) { " {leaf.grade}" } else { "" }
  "{weight_text(token.content.grams())}{grade} in {run.net.places[token.place].name}"
}
