import ./parser
import ./token { Leaf }

// The one step of this net is finished by `puts`.
fn rolling_net(puts: Str) -> Net {
  parser.parse("""
    grades coarse, fine
    place shed holds batches
    place rollers holds machines
    step roll lasts 30m
      take a, b from shed where grade is coarse
      take roller from rollers
    {puts}
    """)
}

fn place(net: Net, name: Str) -> PlaceId { net.find_place(name) else panic("it's declared") }

fn Floor.add_batch(edit self, net: Net, grade: Str = "coarse", arrives: Time = 0) -> TokenId {
  @add(:batch(Leaf { grams: 1000, grade, plucked: 0 }), place(net, "shed"), arrives)
}

fn Floor.add_roller(edit self, net: Net) -> TokenId {
  @add(:machine("R"), place(net, "rollers"), 0)
}

test "a firing takes its tokens at once, and its products arrive after the delay" {
  net = rolling_net("put a + b into shed as fine\nput roller into rollers")
  var floor = Floor.new()
  taken = [floor.add_batch(net), floor.add_batch(net), floor.add_roller(net)]
  spare = floor.add_batch(net)
  floor.fire(net, StepId.at(net.steps, 0), taken, 10)

  expect not taken.any(id => floor.tokens[id].is_waiting(10))
  expect floor.tokens[spare].is_waiting(10)
  made = floor.firings[0].made.map(id => copy floor.tokens[id])
  expect made.map(token => copy token.content)
    == [:batch(Leaf { grams: 2000, grade: "fine", plucked: 0 }), :machine("R")]
  expect made.all(token => not token.is_waiting(39) and token.is_waiting(40))
}

test "tokens can't be taken if one is missing, repeated, misplaced, unsuitable, late or gone" {
  net = rolling_net("")
  takes = net.steps[0].takes
  var floor = Floor.new()
  a = floor.add_batch(net)
  b = floor.add_batch(net)
  fine = floor.add_batch(net, grade: "fine")
  late = floor.add_batch(net, arrives: 5)
  roller = floor.add_roller(net)

  expect floor.can_take(takes, [a, b, roller], 0)
  expect not floor.can_take(takes, [a, b], 0)
  expect not floor.can_take(takes, [a, a, roller], 0)
  expect not floor.can_take(takes, [a, b, late], 5)
  expect not floor.can_take(takes, [a, fine, roller], 0)
  expect not floor.can_take(takes, [a, late, roller], 4)
  expect floor.can_take(takes, [a, late, roller], 5)

  floor.fire(net, StepId.at(net.steps, 0), [a, b, roller], 0)
  spare_roller = floor.add_roller(net)
  expect not floor.can_take(takes, [a, late, spare_roller], 5)
}

test "a firing that would change a conserved total is refused, and takes nothing" {
  for (rest_of_net, removed, added) in [
    ("conserve x = count of rollers", 1, 0),
    ("put a into shed\nput 99.9% of b into shed\nconserve x = weight of everything", 2000, 1999),
    ("put a into shed as fine\nconserve x = weight of shed where grade is fine", 0, 1000),
    ("put a + b into shed as fine\nconserve x = count of shed", 2, 1),
  ] {
    net = rolling_net(rest_of_net)
    step = StepId.at(net.steps, 0)
    var floor = Floor.new()
    taken: List<TokenId> = [floor.add_batch(net), floor.add_batch(net), floor.add_roller(net)]
    before = copy floor

    var refusal: BrokenTotal? = none
    floor.fire(net, step, taken, 0) catch e { refusal = e }
    expect refusal == BrokenTotal { total: net.totals[0], step, taken, removed, added }
    expect floor == before
  }
}

test "a busy roller still counts, and a total that isn't conserved may change" {
  net = rolling_net("""
    put roller into rollers
    conserve rollers = count of rollers
    total leaf = weight of shed
    """)
  var floor = Floor.new()
  taken = [floor.add_batch(net), floor.add_batch(net), floor.add_roller(net)]
  expect net.totals.map(total => floor.amount(total)) == [1, 2000]
  floor.fire(net, StepId.at(net.steps, 0), taken, 0)
  expect net.totals.map(total => floor.amount(total)) == [1, 0]
}
