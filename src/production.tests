import ./parser

fn batch(grams: Grams, grade: Str = "green", plucked: Int = 0) -> Content {
  :batch(Leaf { grams, grade, plucked })
}

// Fires a step that takes the batches `a` and `b` and the machine `roller`.
fn products_of(
  puts: Str,
  a: Content,
  b: Content = batch(1),
  graduation: Graduation? = none,
) -> List<Product> {
  net = parser.parse("""
    grades green, fine, mixed
    place shed holds batches
    place water holds waste
    place rollers holds 1 machine
    step roll lasts 1h
    take a, b from shed
    take roller from rollers
    {puts}
    """)
  produce(net.steps[0].puts, [a, b, :machine("R")], graduation)
}

fn contents(products: List<Product>) -> List<Content> {
  products.map(product => copy product.content)
}

test "parts keep the batch's age, and its grade unless they're given one" {
  products = products_of(
    """
      put 70% of a into shed as fine
      put 10% of a into water
      put rest of a into shed
      put roller into rollers
      """,
    batch(1001, plucked: -30),
  )
  expect contents(products)
    == [batch(700, "fine", -30), :waste(100), batch(201, "green", -30), :machine("R")]
  expect products.map(product => product.sources.map(source => (source.position, source.grams)))
    == [[(0, 700)], [(0, 100)], [(0, 201)], [(2, 0)]]
}

test "`up to` takes a full charge, or all there is, and an empty share makes no token" {
  puts = "put up to 300 kg of a into shed as fine\nput rest of a into shed"
  expect contents(products_of(puts, batch(450_000))) == [batch(300_000, "fine"), batch(150_000)]
  expect contents(products_of(puts, batch(120_000))) == [batch(120_000, "fine")]
}

test "a blend is as old as the oldest leaf that's really in it" {
  older = batch(1, "fine", plucked: -90)
  expect contents(products_of("put a + b into shed as mixed", batch(5), older))
    == [batch(6, "mixed", -90)]
  expect contents(products_of("put a + 50% of b into shed as mixed", batch(5), older))
    == [batch(5, "mixed", 0)]
}

test "percentages that come to 100 lose nothing, and each is right to a gram" (
  grams: Grams,
  one: Percent,
  other: Percent,
) {
  var pile = Pile { whole: grams, left: grams }, total = 0
  for percent in [min(one, other), (one - other).abs(), hundred_percent - max(one, other)] {
    part = pile.cut(:percent(percent))
    expect (part * hundred_percent - grams * percent).abs() < hundred_percent
    total += part
  }

  expect total == grams
}

// Returns the weight of each token that these shares of one batch make.
fn weighed(grams: Grams, graduation: Graduation, shares: [Str]) -> List<Int> {
  puts = shares.map(share => "put {share} of a into shed").join("\n")
  products_of(puts, batch(grams), graduation: graduation)
    .map(product => Int(product.content.grams()))
}

test "a percentage goes to the nearest graduation from its exact weight, and half-way goes up" {
  expect weighed(991_000, 500, ["45%", "rest"]) == [446_000, 545_000]
  expect weighed(2500, 500, ["50%", "rest"]) == [1500, 1000]
  expect weighed(2499, 500, ["50%", "rest"]) == [1000, 1499]
  expect weighed(9, 3, ["50%", "rest"]) == [6, 3]
  expect weighed(1001, 1, ["70%", "rest"]) == [701, 300]
}

test "each percentage is rounded by itself, and one that comes to nothing makes no token" {
  expect weighed(102, 10, ["25%", "25%", "4%", "rest"]) == [30, 30, 42]
  expect weighed(102, 10, ["24%", "24%"]) == [20, 20]
}

test "`up to` and `rest` aren't rounded" {
  expect weighed(1234, 500, ["up to 0.7 kg", "rest"]) == [700, 534]
}

test "rounding up makes no leaf, since a share gets no more than is left" {
  expect weighed(101, 1, ["50%", "50%"]) == [51, 50]
  expect weighed(900, 1000, ["60%", "rest"]) == [900]
  expect weighed(2000, 1000, ["25%", "25%", "25%", "rest"]) == [1000, 1000]
  expect weighed(units.max_grams, units.max_grams - 1, ["50%", "50%"]) == [units.max_grams - 1, 1]
}

test "rounding down loses no leaf, since the share that reaches 100% gets what's left" {
  expect weighed(1008, 10, ["50%", "50%"]) == [500, 508]
  expect weighed(1002, 10, ["100%", "0%"]) == [1002]
  expect weighed(1002, 10, ["99.6%", "0.4%"]) == [1000, 2]
  expect weighed(3, 10, ["50%", "50%"]) == [3]
}

test "percentages that come to 100 are all rounded if that batch's rest is put" {
  expect weighed(1008, 10, ["50%", "50%", "rest"]) == [500, 500, 8]

  puts = "put 100% of a + 100% of b into shed as mixed\nput rest of b into water"
  expect contents(products_of(puts, batch(1002), batch(2003), graduation: 10))
    == [batch(3002, "mixed"), :waste(3)]
}
