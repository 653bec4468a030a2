// The teanet command. Only this module reads files or prints.
import cli
import io
import system
import ./contest
import ./floor { Floor }
import ./intake { Delivery }
import ./net { Net }
import ./parser
import ./report { Report }
import ./run { Ending, Run }
import ./units
import ./words { InputError }

// Whichever command is run, a step only fires if it's the best of all that could, and its
// loads keep to their rules.
claim before Floor.fire(floor, net, step, picks, now) {
  contest.is_best(floor, net, step, picks, now)
}

// Nothing fires after a firing has been refused.
claim before Floor.fire(_, _, _, _, _) { Floor.fire never failed }

// Every net that's run is one whose firings can't copy a machine.
claim before Run.new(net, _) { net.never_copies_a_machine() }

// Runs a tea factory that's described as a Petri net.
type Command =
  | check(net: cli.File)                              // read a net, and report its first mistake
  | run(net: cli.File, intake: cli.File, RunOptions)  // run a day's intake, and print what happened
  // list the steps that can fire at some minute
  | ready(net: cli.File, intake: cli.File, ReadyOptions)

const default_max_firings = 100_000

data RunOptions {
  until: ClockTime?,  // stop after this minute, such as 18:00, or 06:00+1 on the next day
  max_firings: Size = default_max_firings,  // stop a run that fires more often than this
}

data ReadyOptions {
  at: ClockTime?,  // the minute to look at, which is otherwise that of the first delivery
  max_firings: Size = default_max_firings,  // stop a run that fires more often than this
}

Command is cli.Cli
ReadyOptions is cli.Cli { at as "--at TIME" }
RunOptions is cli.Cli { until as "--until TIME" }

data ClockTime { time: units.Time }

ClockTime is Shown {
  fn text(self) -> Text { units.time_text(@time) }
}

ClockTime is FromText {
  misfit = "must be a time such as 18:00 or 06:00+1"
  fn read(text: Str) -> ClockTime? { ClockTime { time: try units.parse_time(text) } }
}

table Exit         | code: u8 {
  broken_total     | 1
  bad_input        | 2
  output_lost      | 3
  too_many_firings | 4
}

data Failure { exit: Exit, message: Text }

// Reads a file and parses it. A mistake is reported with the file's name and the line.
fn parse_file<T: Owned>(file: cli.File, parse: fn(Str) -> T fails InputError) -> T {
  text = io.read_text(file.path()) catch e {
    fail Failure { exit: :bad_input, message: "{e.unquoted()}" }
  }

  parse(text) catch e {
    fail Failure { exit: :bad_input, message: "{file.text()}:{e.line}: {e.message}" }
  }
}

fn print(text: Str) {
  io.with_stdout(add => add(text)) catch e {
    fail Failure { exit: :output_lost, message: "the output is incomplete: {e.text()}" }
  }
}

fn check(net_file: cli.File) {
  net = parse_file(net_file, parser.parse)
  places = net.places.size.with_noun("place")
  print("The net is well formed, with {places} and {net.steps.size.with_noun("step")}.\n")
}

// Prints the report, and then fails if the run was stopped, so that a script will notice.
fn conclude(report: Report, ending: Ending) {
  print(report.text)
  match ending {
    :finished | :cut_off => {}
    :broken(_) => fail Failure { exit: :broken_total, message: report.verdict }
    :too_many_firings => fail Failure { exit: :too_many_firings, message: report.verdict }
  }
}

fn read_net_and_intake(net_file: cli.File, intake_file: cli.File) -> (Net, List<Delivery>) {
  net = parse_file(net_file, parser.parse)
  deliveries = parse_file(intake_file, text => intake.parse(text, net))
  (net, deliveries)
}

fn run_intake(net_file: cli.File, intake_file: cli.File, options: RunOptions) {
  (net, deliveries) = read_net_and_intake(net_file, intake_file)
  var run = Run.new(net, deliveries)
  ending = run.proceed(options.until?.time, options.max_firings)
  conclude(report.of_run(run, deliveries, ending), ending)
}

fn list_ready_steps(net_file: cli.File, intake_file: cli.File, options: ReadyOptions) {
  (net, deliveries) = read_net_and_intake(net_file, intake_file)
  first_delivery = deliveries.map(delivery => delivery.arrives).min()
  var run = Run.new(net, deliveries)
  ending = run.pause_at(options.at?.time else first_delivery else 0, options.max_firings)
  conclude(report.of_pause(run, deliveries, ending), ending)
}

fn perform(command: Command) {
  match command {
    :check(net_file) => check(net_file)
    :run(net_file, intake_file, options) => run_intake(net_file, intake_file, options)
    :ready(net_file, intake_file, options) => list_ready_steps(net_file, intake_file, options)
  }
}

fn main() -> u8 {
  command = cli.read<Command>("teanet") catch e { return cli.report(e) }
  perform(command) catch failure {
    return io.report(failure.exit.code, "teanet: {system.unquoted_line(failure.message)}")
  }

  0
}
