// Reads a net. Each line is one statement, and a name has to be declared before it's used.
import ./net { Kind, Net, Place, PlaceId }
import ./words { InputError, Line }

pub fn parse(text: Str) -> Net {
  var net = Net {}
  for index, line_text in text.lines() {
    var line = Line.new(index + 1, line_text)
    if line.is_at_end() { continue }

    parse_statement(edit line, edit net)
    line.expect_end()
  }

  net
}

fn parse_statement(edit line: Line, edit net: Net) {
  if line.eat("grades") {
    parse_grades(edit line, edit net)
  } else if line.eat("place") {
    net.places.push(parse_place(edit line, net))
  } else if line.eat("intake") {
    if net.intake_place is not none { fail line.error("the intake already has a place") }
    line.expect_words("goes into")
    net.intake_place = place_of_kind(edit line, net, :batch)
  } else {
    fail line.expected("`grades`, `place` or `intake`")
  }
}

// grades green, coarse, fine
fn parse_grades(edit line: Line, edit net: Net) {
  loop {
    net.grades.push(new_name(edit line, "grade", name => net.grades.has(name)))
    if not line.eat(",") { return }
  }
}

// place rollers holds 2 machines
fn parse_place(edit line: Line, net: Net) -> Place {
  name = new_name(edit line, "place", name => net.find_place(name) is not none)
  line.expect_words("holds")
  if line.eat("batches") { return Place { name, kind: :batch } }
  if line.eat("waste") { return Place { name, kind: :waste } }
  if line.eat("machines") { return Place { name, kind: :machine } }

  machine_count = line.value(
    "`batches`, `waste` or a number of machines up to 65535",
    word => u16.of(try word.parse_digits(10)),
  )
  if not line.eat("machine") { line.expect_words("machines") }
  Place { name, kind: :machine, machine_count }
}

fn new_name(edit line: Line, noun: Str, is_taken: fn(Str) -> Bool) -> Text {
  name = line.name("a name for the {noun}")
  if is_taken(name) { fail line.error("there is already a {noun} called `{name}`") }
  name
}

fn known_place(edit line: Line, net: Net) -> PlaceId {
  name = line.name("a place")
  net.find_place(name) else fail line.error("no place called `{name}` is declared above")
}

fn place_of_kind(edit line: Line, net: Net, kind: Kind) -> PlaceId {
  id = known_place(edit line, net)
  place = net.places[id]
  if place.kind != kind {
    fail line.error("`{place.name}` holds {place.kind.plural}, not {kind.plural}")
  }

  id
}
