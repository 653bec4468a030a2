import ./parser

fn batch(grams: Grams, grade: Str = "green", plucked: Int = 0) -> Content {
  :batch(Leaf { grams, grade, plucked })
}

// Fires a step that takes the batches `a` and `b` and the machine `roller`.
fn products_of(puts: Str, a: Content, b: Content = batch(1)) -> List<Product> {
  net = parser.parse("""
    grades green, fine, mixed
    place shed holds batches
    place water holds waste
    place rollers holds 1 machine
    step roll lasts 1h
    take a, b from shed
    take roller from rollers
    {puts}
    """)
  produce(net.steps[0].puts, [a, b, :machine("R")])
}

fn contents(products: List<Product>) -> List<Content> {
  products.map(product => copy product.content)
}

test "parts keep the batch's age, and its grade unless they're given one" {
  products = products_of(
    """
      put 70% of a into shed as fine
      put 10% of a into water
      put rest of a into shed
      put roller into rollers
      """,
    batch(1001, plucked: -30),
  )
  expect contents(products)
    == [batch(700, "fine", -30), :waste(100), batch(201, "green", -30), :machine("R")]
  expect products.map(product => product.sources.map(source => (source.position, source.grams)))
    == [[(0, 700)], [(0, 100)], [(0, 201)], [(2, 0)]]
}

test "`up to` takes a full charge, or all there is, and an empty share makes no token" {
  puts = "put up to 300 kg of a into shed as fine\nput rest of a into shed"
  expect contents(products_of(puts, batch(450_000))) == [batch(300_000, "fine"), batch(150_000)]
  expect contents(products_of(puts, batch(120_000))) == [batch(120_000, "fine")]
}

test "a blend is as old as the oldest leaf that's really in it" {
  older = batch(1, "fine", plucked: -90)
  expect contents(products_of("put a + b into shed as mixed", batch(5), older))
    == [batch(6, "mixed", -90)]
  expect contents(products_of("put a + 50% of b into shed as mixed", batch(5), older))
    == [batch(5, "mixed", 0)]
}

test "percentages that come to 100 lose nothing, and each is right to a gram" (
  grams: Grams,
  one: Percent,
  other: Percent,
) {
  var pile = Pile { whole: grams, left: grams }, total = 0
  for percent in [min(one, other), (one - other).abs(), hundred_percent - max(one, other)] {
    part = pile.cut(:percent(percent))
    expect (part * hundred_percent - grams * percent).abs() < hundred_percent
    total += part
  }

  expect total == grams
}
