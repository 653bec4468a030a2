import ./helpers { loading, play, play_sample }
import ./model
import ./sample { Sample }

// Lists each batch's name, its parents, and how many tokens it has been.
fn batches_after(steps: Str, rows: [Str]) -> List<Text> {
  played = play(steps, rows)
  expect played.ending == :finished
  played.lineage().batches.map(batch => {
    "{batch.name}({batch.parents.join(" ")}) {batch.tokens.size}"
  })
}

const halve = """
  step halve lasts 1h
    take leaf from shed where weight >= 2 kg
    put 50% of leaf into done
    put rest of leaf into shed

  """

test "a batch that only loses water keeps its name" {
  steps = "step dry lasts 1h\ntake a from shed\nput 40% of a into water\nput rest of a into done"
  expect batches_after(steps, ["A,06:00,4,green,0m"]) == ["A() 2"]
}

test "parts are numbered through their family, and avoid the intake's names" {
  expect batches_after(halve, ["A,06:00,4,green,0m", "A.2,06:00,1,green,0m"])
    == ["A() 1", "A.2() 1", "A.1(A) 1", "A.3(A) 1", "A.4(A.3) 1", "A.5(A.3) 1"]
}

test "a blend begins a family of its own" {
  steps = halve + """
    step blend lasts 1h
      take a, b from shed where grade is green
      put a + b into shed as fine
    """
  expect batches_after(steps, ["A,06:00,1,green,0m", "B,06:00,1,green,1h"])
    == ["A() 1", "B() 1", "blend.1(B A) 1", "blend.1.1(blend.1) 1", "blend.1.2(blend.1) 1"]
}

test "a load that's put whole keeps its name, and can be cut by another" {
  steps = loading() + "step tip lasts 1h\ntake 4 kg to 4 kg of leaf from done"
  expect batches_after(steps, ["A,06:00,7,green,0m", "load.2,06:00,1,green,1h"])
    == ["A() 2", "load.2() 1", "load.1(load.2 A) 2", "load.3(load.1) 0"]
}

test "loads share their numbers with the parts of a batch that's called load" {
  expect batches_after(loading() + halve, ["load,06:00,8,green,0m", "B,08:00,4,green,0m"]) == [
    "load() 2", "B() 1", "load.1(load) 1", "load.2(load) 1", "load.3(load) 1", "load.4(load.3 B) 1",
  ]
}

test "parts, blends and machines have the names that the model gives them" (drawn: Sample) {
  // Loads' names are compared as they're printed, in commands/generated.tests.
  sample = drawn.without_loads()
  played = play_sample(sample, until: 25, max_firings: 20)

  lineage = played.lineage()
  labels = model.labels(model.play(sample, 25, 20).items)
  for id: TokenId, _ in played.run.floor.tokens {
    expect lineage.name_of(played.run.floor, id) == labels[Int(id)].name
  }
}
