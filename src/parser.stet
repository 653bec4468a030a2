// Reads a net. Each line is one statement, and a name has to be declared before it's used.
part step_parser, put_parser

import ./condition { Comparison, Condition }
import ./net {
  Kind, LoadLimits, Measure, Net, Place, PlaceId, Portion, Put, Share, Step, Take, Total,
  are_loads_apart, puts_no_machine_twice,
}
import ./units
import ./words { InputError, Line }

pub fn parse(text: Str) -> Net {
  // No step puts the same machine back twice.
  claim if succeeds { result.never_copies_a_machine() }

  // No step takes anything else from a place that it loads from.
  claim if succeeds { result.keeps_loads_apart() }

  var lines = Deque<Line>()
  for index, line_text in text.lines() {
    line = Line.new(index + 1, line_text)
    if not line.is_blank() { lines.push_back(line) }
  }

  var net = Net {}
  loop {
    var line = lines.pop_front() else return net
    line.expect_no_flaw()
    if line.eat("step") {
      net.steps.push(parse_step(edit line, edit lines, net))
    } else {
      parse_declaration(edit line, edit net)
      line.expect_end()
    }
  }
}

fn parse_declaration(edit line: Line, edit net: Net) {
  if line.eat("grades") {
    parse_grades(edit line, edit net)
  } else if line.eat("place") {
    net.places.push(parse_place(edit line, net))
  } else if line.eat("intake") {
    if net.intake_place is not none { fail line.error("the intake already has a place") }
    line.expect_words("goes into")
    net.intake_place = place_of_kind(edit line, net, :batch)
  } else if line.eat("total") {
    net.totals.push(parse_total(edit line, net, is_conserved: false))
  } else if line.eat("conserve") {
    net.totals.push(parse_total(edit line, net, is_conserved: true))
  } else if line.eat("weigh") {
    if net.graduation is not none { fail line.error("the net already has a `weigh` line") }
    net.graduation = parse_graduation(edit line)
  } else {
    fail line.expected("`grades`, `place`, `intake`, `step`, `total`, `conserve` or `weigh`")
  }
}

// weigh to the nearest 0.5 kg
fn parse_graduation(edit line: Line) -> units.Graduation {
  line.expect_words("to the nearest")
  grams = parse_weight(edit line)
  units.Graduation.of(grams) else fail line.error("the weight to round to has to be more than 0")
}

// grades green, coarse, fine
fn parse_grades(edit line: Line, edit net: Net) {
  loop {
    net.grades.push(new_name(edit line, "grade", name => net.grades.has(name)))
    if not line.eat(",") { return }
  }
}

// place rollers holds 2 machines
fn parse_place(edit line: Line, net: Net) -> Place {
  if line.peek() == "everything" { fail line.expected("a name that totals don't use") }
  name = new_name(edit line, "place", name => net.find_place(name) is not none)
  line.expect_words("holds")
  if line.eat("batches") { return Place { name, kind: :batch } }
  if line.eat("waste") { return Place { name, kind: :waste } }
  if line.eat("machines") { return Place { name, kind: :machine } }

  machine_count = line.value(
    "`batches`, `waste` or a number of machines up to 65535",
    word => u16.of(try word.parse_digits(10)),
  )
  if not line.eat("machine") { line.expect_words("machines") }
  Place { name, kind: :machine, machine_count }
}

// conserve rollers = count of rollers, dirty_rollers
// total best_tea = weight of packed where grade is BOP
fn parse_total(edit line: Line, net: Net, is_conserved: Bool) -> Total {
  name = new_name(edit line, "total", name => net.totals.any(total => total.name == name))
  line.expect_words("=")
  measure = line.value("`count` or `weight`", Measure.from_name)
  line.expect_words("of")

  var total = Total { name, is_conserved, measure, places: none }
  if not line.eat("everything") {
    total.places = parse_measured_places(edit line, net, measure)
  } else if measure == :count {
    fail line.error("name the places to count, since `everything` is only for weight")
  }

  if line.eat("where") {
    if total.places is some(places) and places.any(id => net.places[id].kind != :batch) {
      fail line.error("only batches have a grade")
    }

    line.expect_words("grade")
    total.grades = parse_grade_choice(edit line, net)
  }

  total
}

fn parse_measured_places(edit line: Line, net: Net, measure: Measure) -> List<PlaceId> {
  var places = List<PlaceId>()
  loop {
    id = known_place(edit line, net)
    place = net.places[id]
    if (measure, place.kind) is (:count, :waste) | (:weight, :machine) {
      fail line.error("`{place.name}` holds {place.kind.plural}, so it has no {measure.name}")
    }

    if places.has(id) {
      fail line.error("`{place.name}` is named twice on this line")
    }

    places.push(id)
    if not line.eat(",") { return places }
  }
}

fn new_name(edit line: Line, noun: Str, is_taken: fn(Str) -> Bool) -> Text {
  name = line.name("a name for the {noun}")
  if is_taken(name) { fail line.error("there is already a {noun} called `{name}`") }
  name
}

fn known_grade(edit line: Line, net: Net) -> Text {
  name = line.name("a grade")
  if not net.grades.has(name) {
    fail line.error("no grade called `{name}` is declared above")
  }

  name
}

// is coarse or mixed
fn parse_grade_choice(edit line: Line, net: Net) -> List<Text> {
  line.expect_words("is")
  var grades = List<Text>()
  loop {
    grades.push(known_grade(edit line, net))
    if not line.eat("or") { return grades }
  }
}

fn known_place(edit line: Line, net: Net) -> PlaceId {
  name = line.name("a place")
  net.find_place(name) else fail line.error("no place called `{name}` is declared above")
}

fn place_of_kind(edit line: Line, net: Net, kind: Kind) -> PlaceId {
  id = known_place(edit line, net)
  place = net.places[id]
  if place.kind != kind {
    fail line.error("`{place.name}` holds {place.kind.plural}, not {kind.plural}")
  }

  id
}
