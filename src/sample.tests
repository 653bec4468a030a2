// Small factories for tests to generate, and the text of their nets and intakes. Every amount is
// tiny, so that ties, shortages and roundings are common. Weights are grams, and times are minutes.

pub type Small = Int where 0 <= it <= 6
pub type Grade = green | coarse | fine
pub type Bin = shed | loft
pub type Rack = rollers | workshop

pub table Operator | symbol: Str {
  below            | "<"
  at_most          | "<="
  above            | ">"
  at_least         | ">="
}

pub type Grades = List<Grade> where 1 <= it.size <= 3
pub type Demand = grade(one_of: Grades) | weight(Operator, Small) | age(Operator, Small)
pub type Demands = List<Demand> where it.size <= 2
pub type Percentage = Int where 0 <= it <= 100

// How much of a batch goes into a blend. The rest goes back to the shed.
pub type Helping = all | share(Percentage) | up_to(Small)

// What a step does with a batch that it took.
pub type Fate =
  | moved(Bin)
  | sifted(Percentage)  // That share goes to the loft as fine, and the rest to the shed as coarse.
  | dried(Percentage)   // That share goes to water, and the rest to the loft.
  | charged(Small)      // Up to that weight goes to the loft, and the rest to the shed.
  | blended(Helping)    // All such helpings of the step go to the loft together, as fine.
  | dropped

// A load weighs from `least` to `least + room`.
pub data Limits { least: LotGrams, room: Small, patience: Small? }

pub data BatchUse { bin: Bin, demands: Demands, fate: Fate, limits: Limits? }
pub data MachineUse { rack: Rack, returned_to: Rack? }
pub type BatchUses = List<BatchUse> where it.size <= 3
pub type MachineUses = List<MachineUse> where it.size <= 2
pub type Priority = Int where -1 <= it <= 1

pub data Recipe { delay: Small, priority: Priority, batches: BatchUses, machines: MachineUses }
  where batches.size + machines.size > 0

pub type LotGrams = Int where 1 <= it <= 9
pub data Lot { bin: Bin, arrives: Small, grams: LotGrams, grade: Grade, age: Small }
pub type MachineCount = Int where 1 <= it <= 2

pub table Conserved | measure: Str {
  rollers           | "count of rollers"
  machines          | "count of rollers, workshop"
  weight            | "weight of everything"
  fine_in_loft      | "weight of loft where grade is fine"
  batches           | "count of shed, loft"
  unrolled          | "weight of everything where grade is green or coarse"
}

pub type ConservedTotals = List<Conserved> where it.size <= 3

pub data Sample {
  recipes: [Recipe; 4],
  lots: [Lot; 7],
  machines_per_rack: MachineCount,
  conserved: ConservedTotals,
  graduation: LotGrams?,
}

// A slot is only a load if it has its bin to itself, since a net that shares one is refused.
pub fn Recipe.load_at(self, slot: Int) -> Limits? {
  batch = try @batches.get(slot)
  if @batches.count(other => other.bin == batch.bin) == 1 { batch.limits } else { none }
}

pub fn Sample.without_loads(self) -> Sample {
  var plain = copy self
  for edit recipe in plain.recipes {
    recipe = Recipe {
      ..recipe,
      batches: recipe.batches.map(batch => BatchUse { ..batch, limits: none }),
    }
  }

  plain
}

pub fn Sample.net_text(self) -> Text {
  var text = """
    grades green, coarse, fine
    place shed holds batches
    place loft holds batches
    place water holds waste
    place rollers holds {@machines_per_rack} machines
    place workshop holds {@machines_per_rack} machines

    """
  for at, recipe in @recipes { text += recipe.step_text("step{at}") }
  for at, total in @conserved { text += "conserve total{at} = {total.measure}\n" }
  if @graduation is some(grams) { text += "weigh to the nearest {kg(grams)}\n" }
  text
}

pub fn Sample.intake_text(self) -> Text {
  var text = "batch,arrives,kg,grade,age,place\n"
  for at, lot in @lots {
    text += "lot{at},00:0{lot.arrives},0.00{lot.grams},"
    text += "{lot.grade.name},{lot.age}m,{lot.bin.name}\n"
  }

  text
}

fn Recipe.step_text(self, name: Str) -> Text {
  var text = "step {name} lasts {@delay}m, priority {@priority}\n", blended = List<Text>()
  for at, batch in @batches {
    leaf = "leaf{at}"
    wait = @load_at(at)?.patience.map(minutes => ", or less after {minutes}m") else ""
    text += "take {@take_text(at)}{wait}\n"
    text += batch.fate.puts_text(leaf, @regrading(at))
    if batch.fate is :blended(helping) { blended.push(helping.portion_text(leaf)) }
  }

  if not blended.is_empty() { text += "put {blended.join(" + ")} into loft as fine\n" }
  for at, batch in @batches {
    if batch.fate is :blended(:share(_) | :up_to(_)) {
      text += "put rest of leaf{at} into shed{@regrading(at)}\n"
    }
  }

  for at, machine in @machines {
    text += "take machine{at} from {machine.rack.name}\n"
    if machine.returned_to is some(rack) { text += "put machine{at} into {rack.name}\n" }
  }

  text
}

pub fn Recipe.take_text(self, slot: Int) -> Text {
  batch = @batches[slot]
  weights = @load_at(slot).map(load => "{kg(load.least)} to {kg(load.least + load.room)} of ")
  "{weights else ""}leaf{slot} from {batch.bin.name}{where_clause(batch.demands)}"
}

// Where a batch would keep its grade, a load is put as green.
fn Recipe.regrading(self, slot: Int) -> Str {
  if @load_at(slot) is none { "" } else { " as green" }
}

fn where_clause(demands: [Demand]) -> Text {
  if demands.is_empty() { return "" }

  conditions = demands.map(demand => match demand {
    :grade(grades) => "grade is {grades.map(grade => copy grade.name).join(" or ")}"
    :weight(operator, grams) => "weight {operator.symbol} {kg(grams)}"
    :age(operator, minutes) => "age {operator.symbol} {minutes}m"
  })

  " where {conditions.join(" and ")}"
}

// Writes a weight of less than a kilogram.
pub fn kg(grams: Int) -> Text {
  if grams == 0 { "0 kg" } else { "0{".{grams.zero_pad(3)}".trim_chars("0")} kg" }
}

fn Fate.puts_text(self, leaf: Str, grade: Str) -> Text {
  match self {
    :moved(bin) => "put {leaf} into {bin.name}{grade}\n"
    :sifted(share) => "put {share}% of {leaf} into loft as fine\nput {leaf} into shed as coarse\n"
    :dried(share) =>
      "put {share}% of {leaf} into water\nput {100 - share}% of {leaf} into loft{grade}\n"
    :charged(grams) =>
      "put up to 0.00{grams} kg of {leaf} into loft{grade}\nput {leaf} into shed{grade}\n"
    :blended(_) | :dropped => ""
  }
}

fn Helping.portion_text(self, leaf: Str) -> Text {
  match self {
    :all => leaf
    :share(share) => "{share}% of {leaf}"
    :up_to(grams) => "up to 0.00{grams} kg of {leaf}"
  }
}
