import ./helpers { loading, play, rolling }

fn explained(until: Time?, steps: Str, rows: [Str]) -> List<Text> {
  played = play(steps, rows, until)
  standstills(played.run, played.lineage()).map(each => {
    state = if each.is_stalled { "stalled" } else { "idle" }
    lacks = each.lacks.map(lack => {
      lack.text + (lack.due.map(time => "; one is due at {units.time_text(time)}") else "")
    })

    "{played.run.net.steps[each.step].name} {state}: {lacks.join(" | ")}"
  })
}

test "a step that waits for a busy machine is told when it's due back" {
  expect explained(6 * 60, rolling("roll"), ["A,06:00,1,green,0m", "B,06:00,1,green,0m"])
    == ["roll stalled: roller from rollers: none is there; one is due at 07:00"]
}

test "a step with no leaf is idle, and so is one whose leaf is queuing for another step" {
  steps = rolling("roll", "where grade is green") + rolling("reroll", "where grade is coarse")
  rows = ["A,06:00,1,green,0m", "B,06:00,1,green,0m", "C,08:00,1,green,0m", "D,09:00,1,coarse,0m"]
  expect explained(6 * 60, steps, rows)[1]
    == "reroll idle: leaf from shed where grade is coarse: B is green; one is due at 09:00"
      + " | roller from rollers: none is there; one is due at 07:00"
  expect explained(none, rolling("roll"), rows) == ["roll idle: leaf from shed: none is there"]
}

test "leaf that no step wants is described by the conditions that it fails" {
  steps = rolling("roll", "where grade is green and weight <= 5 kg and age < 4h")
  lack = "roll stalled: leaf from shed where grade is green and weight <= 5 kg and age < 4h"
  expect explained(none, steps, ["A,06:00,9,green,4h"]) == ["{lack}: A weighs 9 kg and is 4h old"]
  expect explained(none, steps, ["A,06:00,9,green,0m", "B,06:00,1,fine,1h"])
    == ["{lack}: B is fine, and no other batch there matches either"]
}

test "a step whose leaf is too young is told when some will be old enough" {
  steps = rolling("roll", "where age >= 2h")
  lack = "leaf from shed where age >= 2h"
  expect explained(6 * 60, steps, ["A,06:00,1,green,30m", "B,12:00,1,green,5h"])
    == ["roll stalled: {lack}: A is 30m old; one is due at 07:30"]
  expect explained(6 * 60, steps, ["B,12:00,1,green,1h"])
    == ["roll idle: {lack}: none is there; one is due at 13:00"]
}

test "one batch can't fill two takes" {
  expect explained(none, "step blend lasts 1h\ntake a, b, c from shed", ["A,06:00,1,green,0m"]) == [
    "blend stalled: b from shed: the step already needs A | c from shed: the step already needs A",
  ]
}

test "a step whose machine was never put back lacks it for good" {
  steps = "step roll lasts 1h\ntake leaf from shed\ntake roller from rollers"
  expect explained(none, steps, ["A,06:00,1,green,0m", "B,06:00,1,green,0m"])
    == ["roll stalled: roller from rollers: none is there"]
}

test "a batch that's due is promised to only one take" {
  expect explained(6 * 60, "step mix lasts 1h\ntake a, b from shed", ["A,07:00,1,green,0m"])
    == ["mix idle: a from shed: none is there; one is due at 07:00 | b from shed: none is there"]

  ripe = "step mix lasts 1h\ntake a from shed\ntake b from shed where age >= 2h"
  expect explained(none, ripe, ["A,06:00,1,green,30m"])
    == ["mix stalled: b from shed where age >= 2h: A is 30m old"]
}

test "a take of any leaf isn't promised the only fine batch, if another take needs it" {
  steps = "step mix lasts 1h\ntake a from shed\ntake b from shed where grade is fine"
  expect explained(6 * 60, steps, ["A,07:00,1,fine,0m", "B,08:00,1,green,0m"]) == [
    "mix idle: a from shed: none is there; one is due at 08:00"
      + " | b from shed where grade is fine: none is there; one is due at 07:00",
  ]
}

const load_lack = "4 kg to 6 kg of leaf from shed"

test "a load that nothing matches gives the usual reason, and is due when a wait will be over" {
  steps = loading("where grade is fine, or less after 20m")
  expect explained(6 * 60, steps, ["A,06:00,9,green,0m", "B,07:00,1,fine,0m", "C,08:00,9,fine,0m"])
    == ["load stalled: {load_lack} where grade is fine: A is green; one is due at 07:20"]
}

test "a load isn't due by leaf that will be too old by then" {
  steps = loading("where age < 1h, or less after 1h")
  rows = ["A,06:00,3,green,0m", "B,07:00,3,green,0m", "C,07:59,1,green,0m"]
  lack = "load stalled: {load_lack} where age < 1h: only 3 kg matches"
  expect explained(6 * 60, steps, rows) == ["{lack}; one is due at 07:59"]
  expect explained(6 * 60, steps, rows[..2]) == [lack]
}

test "a load that's ready isn't lacked, even if it's light" {
  steps = loading(", or less after 10m") + "take roller from rollers\nput roller into rollers"
  roller = "roller from rollers: none is there; one is due at 07:00"
  expect explained(6 * 60 + 9, steps, ["A,06:00,7,green,0m"])
    == ["load stalled: {load_lack}: only 1 kg matches; one is due at 06:10 | {roller}"]
  expect explained(6 * 60 + 10, steps, ["A,06:00,7,green,0m"]) == ["load stalled: {roller}"]
}
