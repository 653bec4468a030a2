// What the commands should print about the model's runs, written from README.md and NOTES.md. It
// calls none of the program's code, and leaves out the spaces that line columns up.
import ./model { Event, Item, Label, Outcome, fits, meets, ways_to_fill }
import ./sample { Conserved, Recipe, Sample, kg }

// A factory at the minute that's being reported on.
data Scene { sample: Sample, items: List<Item>, labels: List<Label>, now: Int }

fn Scene.new(sample: Sample, outcome: Outcome, now: Int) -> Scene {
  Scene { sample, items: outcome.items, labels: model.labels(outcome.items), now }
}

// Returns the lines that aren't blank, with one space between their words.
pub fn squeezed(text: Str) -> List<Text> {
  text.lines().filter(line => not line.is_blank()).map(line => line.words().list().join(" "))
}

pub data Printout { exit_code: Int, lines: List<Text> }

pub fn of_run(sample: Sample, last_minute: Int, max_firings: Int) -> Printout {
  outcome = model.play(sample, last_minute, max_firings)
  scene = Scene(sample, outcome, outcome.clock)
  (exit_code, verdict) = scene.verdict(outcome)
  text = scene.histories(outcome.events) + scene.places() + scene.totals() + scene.steps() + verdict
  lines = squeezed(text).map(line => {
    is_vain = verdict.starts_with("Finished") and line.contains("; one is due at ")
    if is_vain { "{line}, but the step can't fire then" } else { copy line }
  })

  Printout { exit_code, lines }
}

pub fn of_ready(sample: Sample, minute: Int, max_firings: Int) -> Printout {
  outcome = model.play(sample, minute - 1, max_firings)
  is_stopped = outcome.stop is :broken_total | :firing_limit
  scene = Scene(sample, outcome, if is_stopped { outcome.clock } else { minute })
  (exit_code, verdict) = if is_stopped {
    scene.verdict(outcome)
  } else {
    (0, "At {clock(minute)}, {scene.ready().size.with_noun("step")} can fire.")
  }

  Printout { exit_code, lines: squeezed(scene.steps() + verdict) }
}

fn clock(minute: Int) -> Text { "00:{minute.zero_pad(2)}" }

fn section(title: Str, rows: [Text]) -> Text {
  if rows.is_empty() { "" } else { "{title}\n{rows.join("\n")}\n" }
}

fn Scene.names(self, positions: [Int]) -> Text {
  positions.map(at => copy @labels[at].name).join(", ")
}

fn Scene.positions(self) -> List<Int> { List.filled_by(@items.size, at => Int(at)) }

fn Scene.ready(self) -> List<Event> { model.ready(@sample, @items, @now) }

// The oldest comes first.
fn Scene.waiting_in(self, place: Str) -> List<Int> {
  @positions()
    .filter(
      at => @items[at].place == place and @items[at].arrives <= @now and not @items[at].is_taken
    )
    .sorted_by(at => (@items[at].plucked, @items[at].arrives))
}

fn Scene.histories(self, events: [Event]) -> Text {
  var rows: List<Text> = ["BATCH START END STEP WAITED WITH RESULT"]
  leaves = @positions().filter(at => @items[at].place is "shed" | "loft")
  for name in Set.of(leaves.sorted_by(at => @labels[at].family).map(at => copy @labels[at].name)) {
    stages = leaves.filter(at => @labels[at].name == name)
    rows.push(@origin_row(name, stages[0]))
    for at in stages {
      rows.append(@loaded_rows(at))
      for event in events.filter(each => each.taken.has(at)) { rows.push(@event_row(event, at)) }
    }
  }

  section("Batch histories", rows)
}

fn Scene.origin_row(self, name: Str, at: Int) -> Text {
  item = @items[at]
  age = "{item.arrives - item.plucked}m old"
  if not item.scoops.is_empty() {
    loaded = item.scoops.map(scoop => scoop.from)
    batches = if loaded.size <= 5 {
      @names(loaded)
    } else {
      "{@names(loaded[..5])} and {loaded.size - 5} more"
    }

    return "{name} {clock(item.arrives)} (made) {batches} {kg(item.grams)} from {item.place}, {age}"
  }

  origin = if item.parents.is_empty() { "(intake)" } else { "(made) {@names(item.parents)}" }
  result = "{@due(item.arrives)} {@placed(at)}, {age}"
  "{name} {clock(item.arrives)} {origin} {result}"
}

fn Scene.loaded_rows(self, own: Int) -> List<Text> {
  var rows = List<Text>()
  for at, load in @items {
    scoop = load.scoops.first_where(each => each.from == own) else continue
    stays = if scoop.left == 0 { "" } else { "; {kg(scoop.left)} stays" }
    result = "{kg(scoop.grams)} into {@labels[at].name}{stays}"
    rows.push("{clock(load.arrives)} (loaded) {@waited(own, load.arrives)} {result}")
  }

  rows
}

fn Scene.waited(self, at: Int, minute: Int) -> Text {
  wait = minute - @items[at].arrives
  if wait == 0 { "" } else { "{wait}m" }
}

fn Scene.event_row(self, event: Event, own: Int) -> Text {
  var results = List<Text>()
  for at, item in @items {
    if not item.parents.has(own) { continue }
    name = @labels[at].name
    label = if name == @labels[own].name or name == "waste" { "" } else { "{name}:" }
    results.push("{label} {@placed(at)}")
  }

  // A sample's step puts all of a batch, or none of it.
  if results.is_empty() { results.push("{kg(@items[own].grams)} put nowhere") }

  end = event.minute + @sample.recipes[event.step].delay
  waited = @waited(own, event.minute)
  others = @names(event.taken.filter(at => at != own))
  "{clock(event.minute)} {clock(end)} step{event.step} {waited} {others}"
    + " {@due(end)} {results.join("; ")}"
}

fn Scene.due(self, minute: Int) -> Str {
  if minute > @now { "due:" } else { "" }
}

// Describes an item as it arrived, before any load took from it.
fn Scene.placed(self, at: Int) -> Text {
  item = @items[at]
  scoops = @items.flat_map(load => load.scoops.filter(scoop => scoop.from == at))
  "{kg(item.grams + scoops.sum(scoop => scoop.grams))} {grade_of(item)} in {item.place}"
}

fn Scene.places(self) -> Text {
  var rows = List<Text>()
  for place in ["shed", "loft", "water", "rollers", "workshop"] {
    present = @waiting_in(place)
    if present.is_empty() { continue }
    weight = kg(present.sum(at => @items[at].grams))
    rows.push(match place {
      "shed" | "loft" => "{place} {weight} in {present.size.with_noun("batch", "batches")}"
      "water" => "{place} {weight}"
      else => "{place} {present.size.with_noun("idle machine")}"
    })
  }

  section("Places", rows)
}

fn Scene.totals(self) -> Text {
  due = @items.filter(item => item.arrives > @now)
  var rows = List<Text>()
  for at, total in @sample.conserved {
    note = if model.measure(total, due) > 0 {
      ", includes {amount(total, due)} still due"
    } else {
      ""
    }

    rows.push("total{at} {amount(total, @items)} conserved{note}")
  }

  section("Totals", rows)
}

fn Scene.steps(self) -> Text {
  ready = @ready()
  var stalled = List<Text>(), idle = List<Text>()
  for step, recipe in @sample.recipes {
    if ready.any(event => event.step == step) { continue }
    row = "step{step} {@missing_slots(recipe).map(slot => @lack(recipe, slot)).join("\n")}"
    if @is_stalled(recipe) { stalled.push(row) } else { idle.push(row) }
  }

  section("Steps that can fire, winner first", ready.map(event => @ready_row(event)))
    + section("Stalled steps", stalled)
    + section("Idle steps", idle)
}

fn Scene.ready_row(self, event: Event) -> Text {
  leaves = event.taken.filter(at => @items[at].grade is not none)
  age = leaves.map(at => @now - @items[at].plucked).max()
  leaf = age.map(minutes => "leaf {minutes}m old") else "no leaf"
  priority = @sample.recipes[event.step].priority
  mark = @change(event).map(change => "; {change}") else ""
  "step{event.step} priority {priority} {leaf} takes {@takings(event)}{mark}"
}

fn Scene.takings(self, event: Event) -> Text {
  var names = List<Text>()
  for slot, at in event.taken {
    scoops = model.scoops(@sample.recipes[event.step], slot, @items, @now)
    if scoops.is_empty() { names.push(@labels[at].name) }
    for scoop in scoops {
      weight = if scoop.left == 0 { "" } else { "{kg(scoop.grams)} of " }
      names.push("{weight}{@labels[scoop.from].name}")
    }
  }

  names.join(", ")
}

// A slot goes without if it can't be filled together with the earlier ones that can.
fn Scene.missing_slots(self, recipe: Recipe) -> List<Int> {
  var filled = List<Int>(), missing = List<Int>()
  for slot in 0..recipe.batches.size + recipe.machines.size {
    ways = ways_to_fill(recipe, filled + [slot], @items, @now)
    if ways.is_empty() { missing.push(slot) } else { filled.push(slot) }
  }

  missing
}

fn Scene.is_stalled(self, recipe: Recipe) -> Bool {
  recipe.batches.flat_map(batch => @waiting_in(batch.bin.name)).any(at => {
    @wants(recipe, at) or not @sample.recipes.any(other => @wants(other, at))
  })
}

fn Scene.wants(self, recipe: Recipe, at: Int) -> Bool {
  any slot in 0..recipe.batches.size { fits(recipe, slot, @items[at], @now) }
}

fn Scene.lack(self, recipe: Recipe, slot: Int) -> Text {
  text = if recipe.batches.get(slot) is some(batch) {
    "lacks {recipe.take_text(slot)}: " + @shortage(recipe, slot, batch.bin.name)
  } else {
    at = slot - recipe.batches.size
    rack = recipe.machines[at].rack
    "lacks machine{at} from {rack.name}: {@shortage(recipe, slot, rack.name)}"
  }

  minute = @due_minute(recipe, slot) else return text
  "{text}; one is due at {clock(minute)}"
}

fn Scene.due_minute(self, recipe: Recipe, slot: Int) -> Int? {
  if recipe.load_at(slot) is none {
    return @promises(recipe).first_where(each => each.slot == slot)?.minute
  }

  for minute in @now + 1..=@now + horizon {
    if model.can_load(recipe, slot, @items, minute) { return minute }
  }

  none
}

// Every item arrives within 6 minutes, and after 7 more it's older, and has waited longer, than any
// sample asks.
const horizon = 13

data Promise { slot: Int, item: Int, minute: Int }

// Gives an item that's still to come to each missing slot that can have one, earlier slots first.
fn Scene.promises(self, recipe: Recipe) -> List<Promise> {
  missing = @missing_slots(recipe)
  var promises = List<Promise>()
  for slot in missing.filter(each => recipe.load_at(each) is none) {
    slots = promises.map(promise => promise.slot) + [slot]
    promises = @soonest_promises(recipe, missing, slots) else promises
  }

  promises
}

// No item is promised twice, or if the slots that aren't missing can't do without it.
fn Scene.soonest_promises(
  self,
  recipe: Recipe,
  missing: [Int],
  slots: [Int],
  made: List<Promise> = [],
) -> List<Promise>? {
  slot = slots.get(made.size) else {
    filled = List
      .filled_by(recipe.batches.size + recipe.machines.size, at => Int(at))
      .filter(at => not missing.has(at))
    ways = ways_to_fill(recipe, filled, @items, @now)
    return if ways.any(way => not made.any(promise => way.has(promise.item))) { made } else { none }
  }

  for minute in @now + 1..=@now + horizon {
    for at, item in @items {
      is_due = fits(recipe, slot, item, minute) and not fits(recipe, slot, item, minute - 1)
      if not is_due or made.any(promise => promise.item == at) { continue }

      more = made + [Promise { slot, item: at, minute }]
      if @soonest_promises(recipe, missing, slots, more) is some(found) { return found }
    }
  }

  none
}

fn Scene.shortage(self, recipe: Recipe, slot: Int, place: Str) -> Text {
  present = @waiting_in(place)
  suitable = present.filter(at => fits(recipe, slot, @items[at], @now))
  if present.is_empty() { return "none is there" }
  if not suitable.is_empty() {
    if recipe.load_at(slot) is none { return "the step already needs {@names(suitable)}" }
    return "only {kg(suitable.sum(at => @items[at].grams))} matches"
  }

  oldest = @items[present[0]]
  unmet = recipe.batches[slot].demands.filter(demand => not meets(oldest, demand, @now))
  facts = Set.of(unmet.map(demand => match demand {
    :grade(_) => "is {grade_of(oldest)}"
    :weight(_, _) => "weighs {kg(oldest.grams)}"
    :age(_, _) => "is {@now - oldest.plucked}m old"
  }))

  others = if present.size > 1 { ", and no other batch there matches either" } else { "" }
  "{@labels[present[0]].name} {facts.keys().join(" and ")}{others}"
}

fn grade_of(item: Item) -> Str { item.grade?.name else "" }

// Returns the exit code and the last line.
fn Scene.verdict(self, outcome: Outcome) -> (Int, Text) {
  time = clock(@now)
  firings = outcome.events.size.with_noun("firing")
  match outcome.stop {
    :finished => (0, "Finished at {time}, after {firings}.")
    :cut_off => (0, "Cut off at {time}, after {firings}, with more to come.")
    :broken_total => (1, "Stopped at {time}: {@breach()}.")
    :firing_limit => {
      advice = "Look for a loop that never ends, or raise --max-firings."
      (4, "Stopped at {time}, at the limit of {firings}. {advice}")
    }
  }
}

fn Scene.breach(self) -> Text {
  event = @ready()[0]
  change = @change(event) else panic("the model stopped at a broken total")
  "step{event.step} (taking {@takings(event)}) {change}"
}

// Names the first total that the event would change, if it came next.
fn Scene.change(self, event: Event) -> Text? {
  (after, _) = model.fired(@sample, event, @items)
  for at, total in @sample.conserved {
    (from, to) = (amount(total, @items), amount(total, after))
    if from != to {
      return "would change the conserved total total{at} from {from} to {to}"
    }
  }

  none
}

fn amount(total: Conserved, items: [Item]) -> Text {
  value = model.measure(total, items)
  if total.measure.starts_with("count") { "{value}" } else { kg(value) }
}
