// What the commands print about a run.
import ./floor { BrokenTotal }
import ./history
import ./intake { Delivery }
import ./lineage { Lineage }
import ./net { Total }
import ./run { Ending, Run }
import ./units { time_text, weight_text }

pub data Report { text: Text, verdict: Text }

pub fn of_run(run: Run, deliveries: [Delivery], ending: Ending) -> Report {
  lineage = Lineage.new(run.floor, deliveries)
  verdict = verdict_on(run, lineage, ending)
  sections = [section("Batch histories", history.histories(run, lineage)), "{verdict}\n"]
  Report { text: sections.join(""), verdict }
}

// A section with nothing in it is left out.
fn section(title: Str, body: Str) -> Text {
  if body.is_empty() { return "" }
  "{title}\n{body.lines().map(line => "  {line}\n").join("")}\n"
}

// Says in one line why the run ended.
fn verdict_on(run: Run, lineage: Lineage, ending: Ending) -> Text {
  time = time_text(run.now)
  firings = run.floor.firings.size.with_noun("firing")
  match ending {
    :finished => "Finished at {time}, after {firings}."
    :cut_off => "Cut off at {time}, after {firings}, with more to come."
    :too_many_firings => "Stopped at {time}, at the limit of {firings}. Look for a loop that never ends, or raise --max-firings."
    :broken(broken) => "Stopped at {time}: {breach_text(run, lineage, broken)}."
  }
}

fn breach_text(run: Run, lineage: Lineage, broken: BrokenTotal) -> Text {
  total = broken.total
  before = run.floor.amount(total)
  after = before - broken.removed + broken.added
  taken = broken.taken.map(id => lineage.name_of(run.floor, id)).join(", ")
  "{run.net.steps[broken.step].name} (taking {taken}) would change the conserved total {total.name}"
    + " from {amount_text(total, before)} to {amount_text(total, after)}"
}

fn amount_text(total: Total, amount: Int) -> Text {
  match total.measure {
    :count => "{amount}"
    :weight => weight_text(amount)
  }
}
