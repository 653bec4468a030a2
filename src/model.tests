// A slow, plain version of a run, written from SPEC.md and NOTES.md. It calls none of the program's
// code. It looks at every minute, and tries every way of giving tokens to every step.
import ./sample { Conserved, Demand, Grade, Operator, Rack, Recipe, Sample }

// What a load took of the item at `from`, and what that left.
pub data Scoop { from: Int, grams: Int, left: Int }

// Only leaf has a grade. `parents` are the positions of the items that this one was made from.
// A load is an item with `scoops` and no grade, which is taken as soon as it's made.
pub data Item {
  place: Text,
  arrives: Int,
  grams: Int = 0,
  grade: Grade? = none,
  plucked: Int = 0,
  parents: List<Int> = [],
  scoops: List<Scoop> = [],
  is_taken: Bool = false,
}

// Until an event has happened, `taken` has a load's oldest batch in place of the load.
pub data Event { minute: Int, step: Int, taken: List<Int> }
pub type Stop = finished | cut_off | broken_total | firing_limit

// `clock` is the minute at which the run stopped.
pub data Outcome { items: List<Item>, events: List<Event>, stop: Stop, clock: Int }

pub fn play(sample: Sample, last_minute: Int, max_firings: Int) -> Outcome {
  var items = first_items(sample), events = List<Event>()
  for clock in 0..=last_minute {
    while ready(sample, items, clock).first() is some(event) {
      if events.size == max_firings { return Outcome { items, events, stop: :firing_limit, clock } }

      (after, happened) = fired(sample, event, items)
      if sample.conserved.any(total => measure(total, after) != measure(total, items)) {
        return Outcome { items, events, stop: :broken_total, clock }
      }

      items = after
      events.push(happened)
    }
  }

  ends = events.map(event => event.minute + sample.recipes[event.step].delay)
  latest = (items.map(item => item.arrives) + ends).max() else 0
  if latest > last_minute or can_fire_after(sample, items, last_minute) {
    Outcome { items, events, stop: :cut_off, clock: last_minute }
  } else {
    Outcome { items, events, stop: :finished, clock: latest }
  }
}

// No sample asks about an age over 6 minutes, so what can't fire within 7 never will.
fn can_fire_after(sample: Sample, items: [Item], minute: Int) -> Bool {
  any wait in 1..=7 { not ready(sample, items, minute + wait).is_empty() }
}

fn first_items(sample: Sample) -> List<Item> {
  var items = sample.lots.map(lot => Item {
    place: lot.bin.name,
    arrives: lot.arrives,
    grams: lot.grams,
    grade: lot.grade,
    plucked: lot.arrives - lot.age,
  })

  for rack in Rack.all {
    items.grow_by(sample.machines_per_rack, Item { place: rack.name, arrives: 0 })
  }

  items
}

// Returns what each step that can fire would take, with the winner first. Priority decides, then
// the oldest leaf, then the order of the steps. Within a step, each take prefers the oldest leaf,
// and then the token that has waited longest.
pub fn ready(sample: Sample, items: [Item], minute: Int) -> List<Event> {
  var possible = List<Event>()
  for step, recipe in sample.recipes {
    slots = List.filled_by(recipe.batches.size + recipe.machines.size, slot => Int(slot))
    for taken in ways_to_fill(recipe, slots, items, minute) {
      possible.push(Event { minute, step, taken })
    }
  }

  var best = List<Event>()
  while possible.min_by(event => rank(sample, items, event)) is some(winner) {
    step = winner.step
    best.push(winner)
    possible.retain(event => event.step != step)
  }

  best
}

fn rank(sample: Sample, items: [Item], event: Event) -> (Int, Int, Int, List<(Int, Int, Int)>) {
  leaves = event.taken.filter(at => items[at].grade is not none)
  oldest = leaves.map(at => items[at].plucked).min() else Int.max_value()
  preferences = event.taken.map(at => (items[at].plucked, items[at].arrives, at))
  (-sample.recipes[event.step].priority, oldest, event.step, preferences)
}

pub fn ways_to_fill(
  recipe: Recipe,
  slots: [Int],
  items: [Item],
  minute: Int,
  chosen: List<Int> = [],
) -> List<List<Int>> {
  slot = slots.get(chosen.size) else return [chosen]
  if not can_load(recipe, slot, items, minute) { return [] }

  var ways = List<List<Int>>()
  for at, item in items {
    if not chosen.has(at) and fits(recipe, slot, item, minute) {
      ways.append(ways_to_fill(recipe, slots, items, minute, chosen + [Int(at)]))
    }
  }

  ways
}

// This is true of any slot that isn't a load.
pub fn can_load(recipe: Recipe, slot: Int, items: [Item], minute: Int) -> Bool {
  limits = recipe.load_at(slot) else return true
  matching = items.filter(item => fits(recipe, slot, item, minute))
  matching.sum(item => item.grams) >= limits.least
    or limits.patience is some(wait) and matching.any(item => item.arrives + wait <= minute)
}

// Lines up every matching gram, oldest first, and loads as many as fit.
pub fn scoops(recipe: Recipe, slot: Int, items: [Item], minute: Int) -> List<Scoop> {
  limits = recipe.load_at(slot) else return []
  grams = List
    .filled_by(items.size, at => Int(at))
    .filter(at => fits(recipe, slot, items[at], minute))
    .sorted_by(at => (items[at].plucked, items[at].arrives))
    .flat_map(at => List.filled(items[at].grams, at))
  loaded = grams.first_items(limits.least + limits.room)
  Set.of(loaded).keys().map(from => {
    count = loaded.count(at => at == from)
    Scoop { from, grams: count, left: items[from].grams - count }
  })
}

// A recipe's slots are its batches and then its machines.
pub fn fits(recipe: Recipe, slot: Int, item: Item, minute: Int) -> Bool {
  if item.is_taken or item.arrives > minute { return false }

  batch = recipe.batches.get(slot)
    else return item.place == recipe.machines[slot - recipe.batches.size].rack.name
  item.place == batch.bin.name and batch.demands.all(demand => meets(item, demand, minute))
}

pub fn meets(item: Item, demand: Demand, minute: Int) -> Bool {
  match demand {
    :grade(grades) => grades.any(grade => item.grade == grade)
    :weight(operator, grams) => compare(item.grams, operator, grams)
    :age(operator, minutes) => compare(minute - item.plucked, operator, minutes)
  }
}

fn compare(left: Int, operator: Operator, right: Int) -> Bool {
  operator.symbol.has(if left < right { '<' } else if left > right { '>' } else { '=' })
}

pub fn fired(sample: Sample, event: Event, take items: List<Item>) -> (List<Item>, Event) {
  recipe = sample.recipes[event.step]
  var taken = event.taken
  for slot, batch in recipe.batches {
    load = scoops(recipe, slot, items, event.minute)
    plucked = load.map(scoop => items[scoop.from].plucked).min() else continue
    for scoop in load {
      items[scoop.from].grams = scoop.left
      items[scoop.from].is_taken = scoop.left == 0
    }

    taken[slot] = items.size
    grams = load.sum(scoop => scoop.grams)
    items.push(Item { place: batch.bin.name, arrives: event.minute, grams, plucked, scoops: load })
  }

  arrives = event.minute + recipe.delay
  inputs = taken.map(at => {
    grade: Grade? = if items[at].scoops.is_empty() { items[at].grade } else { :green }
    Item { ..items[at], arrives, grade, parents: [at], scoops: [] }
  })

  for at in taken { items[at].is_taken = true }

  items.append(processed(recipe, inputs, sample.graduation).filter(item => item.grams > 0))
  for at, machine in recipe.machines {
    rack = machine.returned_to else continue
    items.push(Item { ..inputs[recipe.batches.size + at], place: rack.name })
  }

  (items, Event { ..event, taken })
}

// Returns a batch's first share. It tries every reading of the scales, from the heaviest down.
fn share_of(grams: Int, share: Int, graduation: Int?) -> Int {
  step = graduation else return grams * share / 100
  readings = List.filled_by(grams + 2, count => count * step).reversed()
  closest = readings.min_by(reading => (reading * 100 - grams * share).abs())
  min(closest else panic("there are readings"), grams)
}

// Returns what becomes of the leaf among `inputs`.
fn processed(recipe: Recipe, inputs: [Item], graduation: Int?) -> List<Item> {
  var made = List<Item>(), blended = List<Item>(), left_over = List<Item>()
  for at, batch in recipe.batches {
    leaf = inputs[at]
    match batch.fate {
      :moved(bin) => made.push(Item { ..leaf, place: bin.name })
      :sifted(share) => {
        grams = share_of(leaf.grams, share, graduation)
        made.push(Item { ..leaf, place: "loft", grams, grade: :fine })
        made.push(Item { ..leaf, place: "shed", grams: leaf.grams - grams, grade: :coarse })
      }
      :dried(share) => {
        // These two shares have no `rest` after them, so the one that reaches 100% gets it.
        grams = if share == 100 { leaf.grams } else { share_of(leaf.grams, share, graduation) }
        made.push(Item { place: "water", arrives: leaf.arrives, grams, parents: leaf.parents })
        made.push(Item { ..leaf, place: "loft", grams: leaf.grams - grams })
      }
      :charged(limit) => {
        grams = min(leaf.grams, limit)
        made.push(Item { ..leaf, place: "loft", grams })
        made.push(Item { ..leaf, place: "shed", grams: leaf.grams - grams })
      }
      :blended(helping) => {
        grams = match helping {
          :all => leaf.grams
          :share(share) => share_of(leaf.grams, share, graduation)
          :up_to(limit) => min(leaf.grams, limit)
        }

        if grams > 0 { blended.push(Item { ..leaf, grams }) }
        left_over.push(Item { ..leaf, place: "shed", grams: leaf.grams - grams })
      }
      :dropped => {}
    }
  }

  if blended.min_by(leaf => leaf.plucked) is some(oldest) {
    made.push(Item {
      ..oldest,
      place: "loft",
      grams: blended.sum(leaf => leaf.grams),
      grade: :fine,
      parents: blended.map(leaf => leaf.parents[0]),
    })
  }

  made + left_over
}

pub fn measure(total: Conserved, items: [Item]) -> Int {
  present = items.filter(item => not item.is_taken)
  match total {
    :rollers => present.count(item => item.place == "rollers")
    :machines => present.count(item => item.place is "rollers" | "workshop")
    :weight => present.sum(item => item.grams)
    :fine_in_loft =>
      present.filter(item => item.place == "loft" and item.grade == :fine).sum(item => item.grams)
    :batches => present.count(item => item.place is "shed" | "loft")
    :unrolled =>
      present.filter(item => item.grade is some(:green | :coarse)).sum(item => item.grams)
  }
}

// `family` is the position of the lot, the load or the blend that an item descends from.
pub data Label { name: Text, family: Int }

pub fn labels(items: [Item]) -> List<Label> {
  var found = List<Label>(), counts = Map<Text, Int>()
  for at, item in items {
    found.push(match item.parents {
      _ if item.place == "water" => Label { name: "waste", family: at }
      _ if not item.scoops.is_empty() => Label { name: numbered(edit counts, "load."), family: at }
      [] if item.grade is none => Label { name: numbered(edit counts, "{item.place}#"), family: at }
      [] => Label { name: "lot{at}", family: at }
      [parent] if is_split(items, parent) => {
        family = found[parent].family
        Label { name: numbered(edit counts, "{found[family].name}."), family }
      }
      [parent] => copy found[parent]
      else => Label { name: numbered(edit counts, "blend."), family: at }
    })
  }

  found
}

fn is_split(items: [Item], parent: Int) -> Bool {
  items.count(item => item.grade is not none and item.parents.has(parent)) > 1
}

fn numbered(edit counts: Map<Text, Int>, prefix: Str) -> Text {
  counts.get_or_insert(prefix, 0) += 1
  "{prefix}{counts[prefix]}"
}
