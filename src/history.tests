import ./helpers { start }

fn history_until(until: Time?, steps: Str, rows: [Str]) -> Text {
  (fresh, deliveries) = start(steps, rows)
  var run = copy fresh
  _ = run.proceed(until, 100)
  histories(run, Lineage.new(run.floor, deliveries))
}

const roll = """
  step roll lasts 1h
    take leaf from shed where grade is green
    take roller from rollers
    put 60% of leaf into done as fine
    put 30% of leaf into shed as coarse
    put roller into rollers
  """

test "a history shows waits, machines, parts, lost weight and what's still due" {
  rows = ["A,06:00,10,green,1h", "B,06:20,1,green,0m", "C,12:00,2,green,0m"]
  expect history_until(7 * 60 + 30, roll, rows) == """
    BATCH  START  END    STEP      WAITED  WITH       RESULT
    A             06:00  (intake)                     10 kg green in shed, 1h old
           06:00  07:00  roll              rollers#1  A.1: 6 kg fine in done; A.2: 3 kg coarse in shed; 1 kg put nowhere
    A.1           07:00  (made)            A          6 kg fine in done, 2h old
    A.2           07:00  (made)            A          3 kg coarse in shed, 2h old
    B             06:20  (intake)                     1 kg green in shed, 0m old
           07:00  08:00  roll      40m     rollers#1  due: B.1: 0.6 kg fine in done; B.2: 0.3 kg coarse in shed; 0.1 kg put nowhere
    B.1           08:00  (made)            B          due: 0.6 kg fine in done, 1h40m old
    B.2           08:00  (made)            B          due: 0.3 kg coarse in shed, 1h40m old
    C             12:00  (intake)                     due: 2 kg green in shed, 0m old

    """
}

test "an empty intake has no histories" {
  expect history_until(none, roll, []) == "The intake has no batches.\n"
}

const shared_trough = """
  step wither lasts 1h
    take a, b from shed
    put 40% of a + 40% of b into water
    put 5% of b into water
    put rest of a into done
    put 50% of b into done
  """

test "batches that share a step each show only their own water and loss" {
  rows = ["Uva,06:00,100,green,1h", "Kandy,06:00,400,green,0m"]
  expect history_until(none, shared_trough, rows) == """
    BATCH  START  END    STEP      WAITED  WITH   RESULT
    Uva           06:00  (intake)                 100 kg green in shed, 1h old
           06:00  07:00  wither            Kandy  40 kg in water; 60 kg green in done
    Kandy         06:00  (intake)                 400 kg green in shed, 0m old
           06:00  07:00  wither            Uva    160 kg in water; 20 kg in water; 200 kg green in done; 20 kg put nowhere

    """
}
