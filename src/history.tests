import ./helpers { play, play_sample }
import ./sample { Sample }

fn history_until(until: Time?, steps: Str, rows: [Str]) -> Text {
  played = play(steps, rows, until)
  histories(played.run, played.lineage())
}

const roll = """
  step roll lasts 1h
    take leaf from shed where grade is green
    take roller from rollers
    put 60% of leaf into done as fine
    put 30% of leaf into shed as coarse
    put roller into rollers
  """

test "a history shows waits, machines, parts, lost weight and what's still due" {
  rows = ["A,06:00,10,green,1h", "B,06:20,1,green,0m", "C,12:00,2,green,0m"]
  expect history_until(7 * 60 + 30, roll, rows) == """
    BATCH  START  END    STEP      WAITED  WITH       RESULT
    A             06:00  (intake)                     10 kg green in shed, 1h old
           06:00  07:00  roll              rollers#1  A.1: 6 kg fine in done; A.2: 3 kg coarse in shed; 1 kg put nowhere
    A.1           07:00  (made)            A          6 kg fine in done, 2h old
    A.2           07:00  (made)            A          3 kg coarse in shed, 2h old
    B             06:20  (intake)                     1 kg green in shed, 0m old
           07:00  08:00  roll      40m     rollers#1  due: B.1: 0.6 kg fine in done; B.2: 0.3 kg coarse in shed; 0.1 kg put nowhere
    B.1           08:00  (made)            B          due: 0.6 kg fine in done, 1h40m old
    B.2           08:00  (made)            B          due: 0.3 kg coarse in shed, 1h40m old
    C             12:00  (intake)                     due: 2 kg green in shed, 0m old

    """
}

test "an empty intake has no histories" {
  expect history_until(none, roll, []) == "The intake has no batches.\n"
}

const shared_trough = """
  step wither lasts 1h
    take a, b from shed
    put 40% of a + 40% of b into water
    put 5% of b into water
    put rest of a into done
    put 50% of b into done
  """

test "batches that share a step each show only their own water and loss" {
  rows = ["Uva,06:00,100,green,1h", "Kandy,06:00,400,green,0m"]
  expect history_until(none, shared_trough, rows) == """
    BATCH  START  END    STEP      WAITED  WITH   RESULT
    Uva           06:00  (intake)                 100 kg green in shed, 1h old
           06:00  07:00  wither            Kandy  40 kg in water; 60 kg green in done
    Kandy         06:00  (intake)                 400 kg green in shed, 0m old
           06:00  07:00  wither            Uva    160 kg in water; 20 kg in water; 200 kg green in done; 20 kg put nowhere

    """
}

// The later a sack is listed, the older it is.
fn sacks(count: Size) -> List<Text> { List.filled_by(count, at => "S{at + 1},06:00,1,green,{at}m") }

test "a load names its first five batches and counts the others, and each has its own row" {
  for (count, cell) in [
    (5, "S5, S4, S3, S2, S1"),
    (6, "S6, S5, S4, S3, S2 and 1 more"),
    (1005, "S1005, S1004, S1003, S1002, S1001 and 1,000 more"),
  ] {
    step = "step fill lasts 1h\ntake {count} kg to {count} kg of leaf from shed"
    rows = sacks(count)
    history = history_until(none, step, rows.map(row => row[..]))
    expect history.contains("  {cell}  {count} kg from shed")
    expect history.count("1 kg into load.1\n") == count
  }
}

test "a blend of more than five batches names them all" {
  step = """
    step mix lasts 1h
      take a, b, c, d, e, f, g from shed
      put a + b + c + d + e + f + g into done as fine
    """
  rows = sacks(7)
  history = history_until(none, step, rows.map(row => row[..]))
  expect history.contains("  S7, S6, S5, S4, S3, S2, S1  7 kg fine in done")
  expect history.contains("  S7, S6, S5, S4, S3, S2      blend.1: 7 kg fine in done")
}

fn grams_in(phrase: Str) -> Int {
  number = phrase.cut_text(" kg").0.words().last() else panic("the phrase has a weight")
  units.parse_kilograms(number) else panic("a weight is a number")
}

// This reads the table as the manager would, and doesn't use the model.
test "each step in a batch's history accounts for just that batch's weight" (drawn: Sample) {
  sample = each(drawn.without_loads(), drawn)

  // A conserved total stops most runs before they blend anything.
  played = play_sample(each(sample, Sample { ..sample, conserved: [] }), until: 25, max_firings: 20)

  var batch_grams = 0
  for row in histories(played.run, played.lineage()).lines()[1..] {
    if not row.starts_with(" ") {
      batch_grams = grams_in(row)
      continue
    }

    cell = row.split_text("  ").last() else panic("the row has a result")
    results = cell.trim().trim_prefix("due: ").split_text("; ").map(result => copy result)

    // What's loaded of a batch and what stays are all of it.
    if row.contains("(loaded)") {
      expect results.sum(result => grams_in(result)) == batch_grams
      batch_grams -= grams_in(results[0])
      continue
    }

    // A blend is shown whole, and only some of it is this batch. The parts of a blend have 2 dots.
    blends = results.filter(result => {
      result.starts_with("blend.") and result.cut(':').0.count(".") == 1
    })

    own = results.sum(result => grams_in(result)) - blends.sum(blend => grams_in(blend))
    if blends.is_empty() { expect own == batch_grams } else { expect own < batch_grams }

    kept = results.filter(result => not result.has(':') and not result.ends_with("in water"))
    batch_grams = kept.sum(result => grams_in(result))
  }
}
