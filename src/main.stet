// The teanet command. Only this module reads files or prints.
import cli
import io
import system
import ./parser
import ./words { InputError }

// Runs a tea factory that's described as a Petri net.
type Command =
  | check(net: cli.File)  // read a net, and report its first mistake

Command is cli.Cli

table Exit    | code: u8 {
  bad_input   | 2
  output_lost | 3
}

data Failure { exit: Exit, message: Text }

// Reads a file and parses it. A mistake is reported with the file's name and the line.
fn load<T: Owned>(file: cli.File, parse: fn(Str) -> T fails InputError) -> T {
  text = io.read_text(file.path()) catch e {
    fail Failure { exit: :bad_input, message: "{e.unquoted()}" }
  }

  parse(text) catch e {
    fail Failure { exit: :bad_input, message: "{file.text()}:{e.line}: {e.message}" }
  }
}

fn print(text: Str) {
  io.with_stdout(add => add(text)) catch e {
    fail Failure { exit: :output_lost, message: "the output is incomplete: {e.text()}" }
  }
}

fn check(net_file: cli.File) {
  net = load(net_file, parser.parse)
  places = net.places.size.with_noun("place")
  print("The net is well formed, with {places} and {net.steps.size.with_noun("step")}.\n")
}

fn perform(command: Command) {
  match command {
    :check(net_file) => check(net_file)
  }
}

fn main() -> u8 {
  command = cli.read<Command>("teanet") catch e { return cli.report(e) }
  perform(command) catch failure {
    return io.report(failure.exit.code, "teanet: {system.unquoted_line(failure.message)}")
  }

  0
}
