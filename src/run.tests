import ./helpers { loading, rolling, start }
import ./model { Event, Item, Outcome }
import ./sample { Grade, Sample }

// Lists each firing's time, step, and the weight of each batch or load that it took.
fn Run.log(self) -> List<Text> {
  @floor.firings.map(firing => {
    weights = @floor.inputs(firing.picks).filter_map(input => input.leaf()?.grams)
    "{units.time_text(firing.start)} {@net.steps[firing.step].name} {weights.map(grams => grams / 1000)}"
  })
}

fn finished_log(steps: Str, rows: [Str]) -> List<Text> {
  var run = start(steps, rows).0
  expect run.proceed(none, 100) == :finished
  run.log()
}

test "batches share a roller, and the oldest leaf goes first whenever it came" {
  rows = ["B,06:10,2,green,0m", "C,06:50,3,green,5h", "A,06:00,1,green,0m"]
  expect finished_log(rolling("roll"), rows)
    == ["06:00 roll [1]", "07:00 roll [3]", "08:00 roll [2]"]
}

test "steps that want the same roller go by priority, and then by oldest leaf" {
  rows = ["A,06:00,1,green,1h", "B,06:00,2,coarse,0m"]
  roll = rolling("roll", "where grade is green")
  expect finished_log(rolling("reroll", "where grade is coarse") + roll, rows)
    == ["06:00 roll [1]", "07:00 reroll [2]"]
  expect finished_log(roll + rolling("reroll", "where grade is coarse", priority: 1), rows)
    == ["06:00 reroll [2]", "07:00 roll [1]"]
}

test "a step that can't have all its tokens doesn't hold on to any" {
  pair = "step pair lasts 1h, priority 9\ntake roller from rollers\ntake a, b from shed\n"
  expect finished_log(pair + rolling("roll"), ["A,06:00,1,green,0m"]) == ["06:00 roll [1]"]
}

test "takes from one place get the oldest batches that leave enough for each other" {
  steps = "step mix lasts 1h\ntake a, b from shed\ntake c from shed where grade is fine"
  rows = ["A,06:00,1,fine,4h", "B,06:00,2,green,3h", "C,06:00,3,green,2h", "D,06:00,4,green,1h"]
  expect finished_log(steps, rows) == ["06:00 mix [2, 3, 1]"]
}

test "a step fires at the minute that leaf is old enough, and never once it's too old" {
  steps = rolling("roll", "where age >= 2h and age < 3h")
  expect finished_log(steps, ["A,06:00,1,green,30m", "B,06:00,2,green,30m"]) == ["07:30 roll [1]"]
}

test "what a step with no delay makes competes in the same minute" {
  sort = """
    step sort lasts 0m, priority 2
    take leaf from shed where grade is green
    put leaf into shed as fine

    """
  steps =
    sort + rolling("best", "where grade is fine", 1) + rolling("other", "where grade is coarse")
  expect finished_log(steps, ["A,06:00,1,coarse,9h", "B,06:00,2,green,0m"])
    == ["06:00 sort [2]", "06:00 best [2]", "07:00 other [1]"]
}

const reroll = """
  step roll lasts 1h
    take leaf from shed where weight >= 2 kg
    put 50% of leaf into done as fine
    put rest of leaf into shed as coarse
  """

test "coarse leaf goes round until there's too little of it" {
  expect finished_log(reroll, ["A,23:00,8,green,0m"])
    == ["23:00 roll [8]", "00:00+1 roll [4]", "01:00+1 roll [2]"]
}

test "a run stops after the minute that it's asked to, or at the limit on firings" {
  var run = start(reroll, ["A,06:00,8,green,0m"]).0
  expect run.proceed(6 * 60 + 59, 100) == :cut_off and run.log().size == 1 and run.now == 419
  expect run.proceed(7 * 60, 100) == :cut_off and run.log().size == 2
  expect run.proceed(none, 2) == :too_many_firings and run.log().size == 2
  expect run.proceed(none, 3) == :finished and run.now == 9 * 60
}

test "a run isn't over while a step is under way, even one that puts nothing" {
  var run = start("step dispatch lasts 2h\ntake tea from shed", ["Uva,06:00,100,fine,20h"]).0
  expect run.proceed(7 * 60, 100) == :cut_off and run.now == 7 * 60
  expect run.proceed(8 * 60 - 1, 100) == :cut_off
  until: Time? = each(8 * 60, 9 * 60, none)
  expect run.proceed(until, 100) == :finished and run.now == 8 * 60
}

const bulk = "step bulk lasts 1h\ntake a, b from shed where age >= 72h"

test "leaf that ripens for a step that can never fire doesn't keep a run going" {
  var run = start(bulk, ["Uva,06:00,100,fine,20h"]).0
  until: Time? = each(6 * 60, 12 * 60, none)
  expect run.proceed(until, 100) == :finished and run.now == 6 * 60
}

test "a run waits for a step that can fire once a second batch is old enough" {
  var run = start(bulk, ["Uva,06:00,100,fine,20h", "Kandy,06:00,50,fine,18h"]).0
  expect run.proceed(12 * 60, 100) == :cut_off and run.now == 12 * 60
  expect run.proceed(none, 100) == :finished and units.time_text(run.now) == "13:00+2"
  expect run.log() == ["12:00+2 bulk [100, 50]"]
}

test "no minute is skipped when batches ripen a minute apart" {
  expect finished_log(bulk, ["A,06:00,1,fine,71h", "B,06:00,2,fine,70h59m"])
    == ["07:01 bulk [1, 2]"]
}

test "a firing that would lose a roller stops the whole run" {
  steps = rolling("roll", "where grade is green") + """
    step reroll lasts 1h
      take leaf from shed where grade is coarse
      take roller from rollers
    conserve rollers = count of rollers
    """
  var run = start(steps, ["A,06:00,1,green,0m", "B,06:30,2,coarse,0m", "C,09:00,3,green,0m"]).0
  expect run.proceed(none, 100) is :broken(BrokenTotal { removed: 1, added: 0, .. })
  expect run.log() == ["06:00 roll [1]"] and run.now == 7 * 60
  expect run.floor.amount(run.net.totals[0]) == 1
}

test "a load waits for its first weight, and then fills up to its second" {
  rows = ["A,06:00,3.999,green,0m", "B,06:10,0.001,green,0m", "C,07:00,15,green,0m"]
  expect finished_log(loading(), rows) == ["06:10 load [4]", "07:00 load [6]", "07:00 load [6]"]
}

test "a light load goes by itself once the wait is over, and a cut doesn't begin a new wait" {
  rows = ["A,06:00,7,green,0m", "B,06:30,1,green,9h"]
  expect finished_log(loading(", or less after 45m"), rows) == ["06:00 load [6]", "06:45 load [2]"]
  expect finished_log(loading(", or less after 0m"), rows)
    == ["06:00 load [6]", "06:00 load [1]", "06:30 load [1]"]
  expect finished_log(loading(", or less after 10000d"), rows)[1] == "06:00+10000 load [2]"
}

test "only a batch that matches ends the wait, but its wait began when it came" {
  rows = ["A,06:00,1,green,0m", "B,06:30,2,fine,0m"]
  for (conditions, log) in [
    ("grade is fine", "07:15 load [2]"),
    ("age >= 1h", "07:00 load [1], 07:30 load [2]"),
    ("age <= 45m", "06:45 load [3]"),
  ] {
    expect finished_log(loading("where {conditions}, or less after 45m"), rows).join(", ") == log
  }
}

test "a wait that lets no step fire doesn't keep a run going" {
  steps = each(
    loading("where age < 45m, or less after 45m"),
    loading(", or less after 45m") + "take one, two from rollers",
  )
  var run = start(steps, ["A,06:00,1,green,0m"]).0
  expect run.proceed(6 * 60 + 10, 100) == :finished and run.now == 6 * 60
}

test "what stays of a batch is judged by its new weight, in the same minute" {
  steps = loading("where weight > 5 kg") + rolling("roll", "where weight <= 5 kg")
  expect finished_log(steps, ["A,06:00,11,green,0m"]) == ["06:00 load [6]", "06:00 roll [5]"]
}

test "what stays of a batch keeps its turn among equals, however often it's cut" {
  steps = loading() + rolling("roll", "where age >= 1h")
  expect finished_log(steps, ["A,06:00,13,green,0m", "B,06:00,2,green,0m"])
    == ["06:00 load [6]", "06:00 load [6]", "07:00 roll [1]", "08:00 roll [2]"]
}

test "nothing is cut until all of a step's loads are ready" {
  steps = loading() + "take 9 kg to 9 kg of more from done\n" + rolling("roll", priority: -1)
  expect finished_log(steps, ["A,06:00,8,green,0m"]) == ["06:00 roll [8]"]
}

// Describes a run in the model's terms.
fn Run.outcome(self, ending: Ending) -> Outcome {
  var items = @floor.tokens.map(token => Item {
    place: @net.places[token.place].name,
    arrives: token.arrives,
    grams: token.content.grams(),
    grade: if token.content is :batch(leaf) { Grade.from_name(leaf.grade) } else { none },
    plucked: token.content.leaf()?.plucked else 0,
    is_taken: token.taken_by is not none,
  })

  for firing in @floor.firings {
    for id in firing.made {
      items[Int(id)].parents =
        @floor.tokens[id].sources.map(source => Int(ids_of(firing.picks)[source.position]))
    }
  }

  Outcome {
    items,
    events: @floor.firings.map(firing => Event {
      minute: firing.start,
      step: Int(firing.step),
      taken: ids_of(firing.picks).map(id => Int(id)),
    }),
    stop: match ending {
      :finished => :finished
      :cut_off => :cut_off
      :too_many_firings => :firing_limit
      :broken(_) => :broken_total
    },
    clock: @now,
  }
}

// The model cuts a batch in place and has no token for what stays, so runs with loads are compared
// by what they print, in commands/generated.tests.
test "a generated factory runs just as it does in the plain model" (drawn: Sample) {
  sample = drawn.without_loads()
  last_minute = each(3, 6, 9, 25)
  max_firings = 20
  var run = helpers.start_sample(sample).0
  ending = run.proceed(last_minute, max_firings)

  expected = model.play(sample, last_minute, max_firings)
  expect run.outcome(ending) == expected
  for at, total in sample.conserved {
    expect run.floor.amount(run.net.totals[at]) == model.measure(total, expected.items)
  }
}
