// The croprisk command. This is the only module that reads or writes anything.
import cli
import io
import system
import ./compiler
import ./lines { Refusal }
import ./network_file
import ./order
import ./report

// Compiles a Bayesian network into additions and multiplications.
type Command =
  | compile(network: cli.File)  // compile a network, report its size and answer its sample cases

Command is cli.Cli

const exit_refused: u8 = 1
const exit_trouble: u8 = 2

data Failure { exit_code: u8, message: Text }

fn read_with<T: Owned>(file: cli.File, parse: fn(Str) -> T fails Refusal) -> T {
  text = io.read_text(file.path())
  parse(text) catch refusal {
    place = if refusal.line is some(line) { "{file.text()}:{line}" } else { "{file.text()}" }
    fail Failure { exit_code: exit_refused, message: "{place}: {refusal.message}" }
  }
}

fn compile(source: cli.File) -> u8 {
  file = read_with(source, network_file.parse)
  plan = order.choose(file.network)
  program = compiler.compile(file.network, plan.order)
  print(report.summary(plan, program, file.cases))
  0
}

fn print(text: Str) { io.with_stdout(add => add(text)) }

fn complain(exit_code: u8, message: Str) -> u8 {
  io.report(exit_code, "croprisk: {system.unquoted_line(message)}")
}

fn main() -> u8 {
  command = cli.read<Command>("croprisk") catch e { return cli.report(e) }
  perform(command) catch e {
    match e {
      Failure(failure) => complain(failure.exit_code, failure.message)
      io.Error(error) => complain(exit_trouble, "{error}")
    }
  }
}

fn perform(command: Command) -> u8 {
  match command {
    :compile(network) => compile(network)
  }
}
