import ./parser
import ./token { Leaf }

// The one step of this net is finished by `puts`.
fn rolling_net(puts: Str) -> Net {
  parser.parse("""
    grades coarse, fine
    place shed holds batches
    place rollers holds machines
    step roll lasts 30m
      take a, b from shed where grade is coarse
      take roller from rollers
    {puts}
    """)
}

fn place(net: Net, name: Str) -> PlaceId { net.find_place(name) else panic("it's declared") }

fn Floor.add_batch(edit self, net: Net, grade: Str = "coarse", arrives: Time = 0) -> TokenId {
  @add(:batch(Leaf { grams: 1000, grade, plucked: 0 }), place(net, "shed"), arrives)
}

fn Floor.add_roller(edit self, net: Net) -> TokenId {
  @add(:machine("R"), place(net, "rollers"), 0)
}

fn whole(ids: [TokenId]) -> List<Pick> { ids.map(id => Pick.whole(id)) }

test "a firing takes its tokens at once, and its products arrive after the delay" {
  net = rolling_net("put a + b into shed as fine\nput roller into rollers")
  var floor = Floor.new()
  taken = [floor.add_batch(net), floor.add_batch(net), floor.add_roller(net)]
  spare = floor.add_batch(net)
  floor.fire(net, StepId.at(net.steps, 0), whole(taken), 10)

  expect not taken.any(id => floor.tokens[id].is_waiting(10))
  expect floor.tokens[spare].is_waiting(10)
  made = floor.firings[0].made.map(id => copy floor.tokens[id])
  expect made.map(token => copy token.content)
    == [:batch(Leaf { grams: 2000, grade: "fine", plucked: 0 }), :machine("R")]
  expect made.all(token => not token.is_waiting(39) and token.is_waiting(40))
}

test "tokens can't be taken if one is missing, repeated, misplaced, unsuitable, late or gone" {
  net = rolling_net("")
  takes = net.steps[0].takes
  var floor = Floor.new()
  a = floor.add_batch(net)
  b = floor.add_batch(net)
  fine = floor.add_batch(net, grade: "fine")
  late = floor.add_batch(net, arrives: 5)
  roller = floor.add_roller(net)

  expect floor.can_take(takes, whole([a, b, roller]), 0)
  expect not floor.can_take(takes, whole([a, b]), 0)
  expect not floor.can_take(takes, whole([a, a, roller]), 0)
  expect not floor.can_take(takes, whole([a, b, late]), 5)
  expect not floor.can_take(takes, whole([a, fine, roller]), 0)
  expect not floor.can_take(takes, whole([a, late, roller]), 4)
  expect floor.can_take(takes, whole([a, late, roller]), 5)

  floor.fire(net, StepId.at(net.steps, 0), whole([a, b, roller]), 0)
  spare_roller = floor.add_roller(net)
  expect not floor.can_take(takes, whole([a, late, spare_roller]), 5)
}

test "a firing that would change a conserved total is refused, and takes nothing" {
  for (rest_of_net, removed, added) in [
    ("conserve x = count of rollers", 1, 0),
    ("put a into shed\nput 99.9% of b into shed\nconserve x = weight of everything", 2000, 1999),
    ("put a into shed as fine\nconserve x = weight of shed where grade is fine", 0, 1000),
    ("put a + b into shed as fine\nconserve x = count of shed", 2, 1),
  ] {
    net = rolling_net(rest_of_net)
    step = StepId.at(net.steps, 0)
    var floor = Floor.new()
    taken: List<TokenId> = [floor.add_batch(net), floor.add_batch(net), floor.add_roller(net)]
    before = copy floor

    var refusal: BrokenTotal? = none
    floor.fire(net, step, whole(taken), 0) catch e { refusal = e }
    expect refusal
      == BrokenTotal { total: net.totals[0], step, picks: whole(taken), removed, added }
    expect floor == before
  }
}

test "a busy roller still counts, and a total that isn't conserved may change" {
  net = rolling_net("""
    put roller into rollers
    conserve rollers = count of rollers
    total leaf = weight of shed
    """)
  var floor = Floor.new()
  taken = [floor.add_batch(net), floor.add_batch(net), floor.add_roller(net)]
  expect net.totals.map(total => floor.amount(total)) == [1, 2000]
  floor.fire(net, StepId.at(net.steps, 0), whole(taken), 0)
  expect net.totals.map(total => floor.amount(total)) == [1, 0]
}

// The one step of this net is finished by `puts`.
fn loading_net(puts: Str) -> Net {
  parser.parse("""
    grades coarse, fine
    place shed holds batches
    step roll lasts 30m
      take 1.5 kg to 1.75 kg of leaf from shed where grade is coarse, or less after 20m
    {puts}
    """)
}

test "a load takes batches in turn, and cuts only the last" {
  net = loading_net("")
  var floor = Floor.new()
  a = floor.add_batch(net)
  b = floor.add_batch(net)
  expect floor.pack([b, a], 1) == Load { batches: [b], grams: 1, stays: 999 }
  expect floor.pack([b, a], 1000) == Load { batches: [b], grams: 1000 }
  expect floor.pack([b, a], 1001) == Load { batches: [b, a], grams: 1001, stays: 999 }
  expect floor.pack([b, a], 2001) == Load { batches: [b, a], grams: 2000 }
}

test "what doesn't fit stays at once, with its grade and its wait, and counts in the totals" {
  net = loading_net("""
    put leaf into shed as fine
    conserve leaf = weight of everything
    conserve batches = count of shed
    """)
  var floor = Floor.new()
  batches = [floor.add_batch(net), floor.add_batch(net, arrives: 5)]
  floor.fire(net, StepId.at(net.steps, 0), [:load(floor.pack(batches, 1750))], 10)

  made = floor.firings[0].made.map(id => copy floor.tokens[id])
  [rolled, left] = made else panic("there are two tokens")
  expect rolled.content == :batch(Leaf { grams: 1750, grade: "fine", plucked: 0 })
  expect left.content == :batch(Leaf { grams: 250, grade: "coarse", plucked: 0 })
  expect rolled.waiting_since() == 40 and left.waiting_since() == 5 and left.is_waiting(10)
}

test "nothing is cut by a firing that's refused" {
  net = loading_net("put 90% of leaf into shed as fine\nconserve leaf = weight of everything")
  var floor = Floor.new()
  batches = [floor.add_batch(net), floor.add_batch(net)]
  before = copy floor
  expect floor.fire(
    net,
    StepId.at(net.steps, 0),
    [:load(before.pack(batches, 1750))],
    0,
  ) fails BrokenTotal { removed: 2000, added: 1825, .. }
  expect floor == before
}

test "a load can't be empty, heavy, light too soon, unsuitable, repeated or misweighed" {
  net = loading_net("")
  takes = net.steps[0].takes
  var floor = Floor.new()
  a = floor.add_batch(net)
  b = floor.add_batch(net)
  fine = floor.add_batch(net, grade: "fine")

  expect floor.can_take(takes, [:load(floor.pack([a, b], 1750))], 0)
  expect floor.can_take(takes, [:load(floor.pack([a], 1750))], 20)
  expect not floor.can_take(takes, whole([a]), 20)
  for load in [
    Load {},
    floor.pack([a, b], 1751),
    floor.pack([a], 1750),
    floor.pack([a, fine], 1750),
    floor.pack([a, a], 1750),
    Load { batches: [a, b], grams: 1750, stays: 249 },
  ] {
    expect not floor.can_take(takes, [:load(load)], 19)
  }
}
