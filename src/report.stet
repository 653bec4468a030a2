// What the commands print about a run.
import unicode
import ./contest { Bid }
import ./floor { BrokenTotal, Token }
import ./history
import ./intake { Delivery }
import ./lineage { Lineage }
import ./net { Kind, PlaceId, Total }
import ./pick { Pick, ids_of }
import ./run { Ending, Run }
import ./stalls
import ./units { duration_text, time_text, weight_text }

pub data Report { text: Text, verdict: Text }

pub fn of_run(run: Run, deliveries: [Delivery], ending: Ending) -> Report {
  lineage = Lineage.new(run.floor, deliveries)
  verdict = verdict_on(run, lineage, ending)
  caveat = if ending is :finished { ", but the step can't fire then" } else { "" }
  sections = [
    section("Batch histories", history.histories(run, lineage)),
    section("Places", places_table(run)),
    section("Totals", totals_table(run)),
    bids_section(run, lineage, run.bids()),
    standstill_sections(run, lineage, caveat),
    "{verdict}\n",
  ]
  Report { text: sections.join(""), verdict }
}

// Lists the steps that can fire in a paused run, and what the others lack.
pub fn of_pause(run: Run, deliveries: [Delivery], ending: Ending) -> Report {
  lineage = Lineage.new(run.floor, deliveries)
  bids = run.bids()
  verdict = match ending {
    :finished | :cut_off => "At {time_text(run.now)}, {bids.size.with_noun("step")} can fire."
    :too_many_firings | :broken(_) => verdict_on(run, lineage, ending)
  }

  sections = [bids_section(run, lineage, bids), standstill_sections(run, lineage), "{verdict}\n"]
  Report { text: sections.join(""), verdict }
}

// A section with nothing in it is left out.
fn section(title: Str, body: Str) -> Text {
  if body.is_empty() { return "" }
  "{title}\n{body.lines().map(line => "  {line}\n").join("")}\n"
}

// Lists what waits in each place that isn't empty.
fn places_table(run: Run) -> Text {
  var rows = List<List<Text>>()
  for id: PlaceId, place in run.net.places {
    tokens = run.waiting_in(id).map(token => copy run.floor.tokens[token])
    if not tokens.is_empty() { rows.push([place.name, holding_text(place.kind, tokens)]) }
  }

  unicode.format_table(rows, [])
}

fn holding_text(kind: Kind, tokens: [Token]) -> Text {
  weight = weight_text(tokens.sum(token => Int(token.content.grams())))
  match kind {
    :batch => "{weight} in {tokens.size.with_noun("batch", "batches")}"
    :machine => tokens.size.with_noun("idle machine")
    :waste => weight
  }
}

fn totals_table(run: Run) -> Text {
  rows = run.net.totals.map(total => {
    due = run.floor.tokens.sum(token => if token.arrives > run.now {
      token.amount(total)
    } else {
      0
    })

    var notes = List<Text>()
    if total.is_conserved { notes.push("conserved") }
    if due > 0 { notes.push("includes {amount_text(total, due)} still due") }

    row: List<Text> = [total.name, amount_text(total, run.floor.amount(total)), notes.join(", ")]
    row
  })

  unicode.format_table(rows, [:left, :right])
}

// Two of these may want the same token, and then only the earlier one will get it.
fn bids_section(run: Run, lineage: Lineage, bids: [Bid]) -> Text {
  var rows = List<List<Text>>()
  for bid in bids {
    refusal = run.floor.refusal(run.net, bid.rank.step, bid.picks, run.now)
    mark = refusal.map(broken => "; {change_text(run, broken)}") else ""
    rows.push([
      run.net.steps[bid.rank.step].name,
      "priority {bid.rank.priority}",
      if bid.rank.oldest_leaf is some(plucked) {
        "leaf {duration_text(run.now - plucked)} old"
      } else {
        "no leaf"
      },
      "takes {names_text(run, lineage, bid.picks)}{mark}",
    ])
  }

  section("Steps that can fire, winner first", unicode.format_table(rows, []))
}

// A load is shown as its batches, and only one that's cut has its weight.
fn names_text(run: Run, lineage: Lineage, picks: [Pick]) -> Text {
  var names = List<Text>()
  for pick in picks {
    for id in ids_of([pick]) {
      name = lineage.name_of(run.floor, id)
      stays = if pick is :load(load) { load.left_of(id) } else { 0 }
      taken = run.floor.tokens[id].content.grams() - stays
      names.push(if stays == 0 { name } else { "{weight_text(taken)} of {name}" })
    }
  }

  names.join(", ")
}

// `caveat` follows each time at which something is due.
fn standstill_sections(run: Run, lineage: Lineage, caveat: Str = "") -> Text {
  var stalled = List<List<Text>>(), idle = List<List<Text>>()
  for standstill in stalls.standstills(run, lineage) {
    edit rows = if standstill.is_stalled { stalled } else { idle }
    name = run.net.steps[standstill.step].name
    for at, lack in standstill.lacks {
      due = lack.due.map(time => "; one is due at {time_text(time)}{caveat}") else ""
      rows.push([if at == 0 { name } else { "" }, "lacks {lack.text}{due}"])
    }
  }

  section("Stalled steps", unicode.format_table(stalled, []))
    + section("Idle steps", unicode.format_table(idle, []))
}

// Says in one line why the run ended.
fn verdict_on(run: Run, lineage: Lineage, ending: Ending) -> Text {
  time = time_text(run.now)
  firings = run.floor.firings.size.with_noun("firing")
  match ending {
    :finished => "Finished at {time}, after {firings}."
    :cut_off => "Cut off at {time}, after {firings}, with more to come."
    :too_many_firings => "Stopped at {time}, at the limit of {firings}. Look for a loop that never ends, or raise --max-firings."
    :broken(broken) => "Stopped at {time}: {breach_text(run, lineage, broken)}."
  }
}

fn breach_text(run: Run, lineage: Lineage, broken: BrokenTotal) -> Text {
  taken = names_text(run, lineage, broken.picks)
  "{run.net.steps[broken.step].name} (taking {taken}) {change_text(run, broken)}"
}

fn change_text(run: Run, broken: BrokenTotal) -> Text {
  total = broken.total
  before = run.floor.amount(total)
  after = before - broken.removed + broken.added
  "would change the conserved total {total.name}"
    + " from {amount_text(total, before)} to {amount_text(total, after)}"
}

fn amount_text(total: Total, amount: Int) -> Text {
  match total.measure {
    :count => "{amount}"
    :weight => weight_text(amount)
  }
}
