// The croprisk command. This is the only module that reads or writes anything.
import cli
import io
import system
import ./compiler
import ./evidence { parse_evidence }
import ./lines { Refusal }
import ./listing
import ./network_file
import ./order
import ./program { Program }
import ./report

// Compiles a Bayesian network into additions and multiplications.
type Command =
  // compile a network, report its size and answer its sample cases
  | compile(network: cli.File, CompileOptions)
  // answer from a compiled program, given words such as soil=sandy, soil=loam,clay,
  // pests=few:20%,many:80% or pests=unknown
  | run(program: cli.File, observations: List<Text>)

data CompileOptions {
  out: cli.File?,  // where to save the program
}

Command is cli.Cli
CompileOptions is cli.Cli { out as "-o --out" }

const exit_refused: u8 = 1
const exit_trouble: u8 = 2
const exit_impossible: u8 = 3

data Failure { exit_code: u8, message: Text }

fn read_with<T: Owned>(file: cli.File, parse: fn(Str) -> T fails Refusal) -> T {
  contents = io.read(file.path())
  parse(lines.decode(contents)) catch refusal {
    place = if refusal.line is some(line) { "{file.text()}:{line}" } else { "{file.text()}" }
    fail Failure { exit_code: exit_refused, message: "{place}: {refusal.message}" }
  }
}

fn compile(source: cli.File, out: cli.File?) -> u8 {
  // Compiling may run out of memory, so any warning has been given by then.
  claim before compiler.compile(_, _) {
    any report.size_warning(_) returned found {
      if found is some(warning) { warn(warning) called }
    }
  }

  // No network is compiled until each state called unknown, in any capitals, has had its warning.
  claim before compiler.compile(network, _) {
    every factor in network.factors {
      every state in factor.states {
        if state.lower_ascii() == "unknown" { warn(report.state_warning(factor, state)) called }
      }
    }
  }

  if out is some(saved) and io.is_same_file(source.path(), saved.path()) {
    fail Failure { exit_code: exit_trouble, message: "--out would overwrite the network" }
  }

  file = read_with(source, network_file.parse)
  warnings = report.state_warnings(file.network.factors)
  for at, warning in warnings {
    invariant every given in warnings[..at] { warn(given) called }

    warn(warning)
  }

  plan = order.choose(file.network)
  if report.size_warning(plan) is some(warning) { warn(warning) }
  program = compiler.compile(file.network, plan.order)

  // This is asked first, since a save replaces the file.
  saves_to_stdout = out is some(saved) and io.is_same_file(saved.path(), "/dev/stdout")
  byte_count = save_and_measure(program, out)
  summary = report.summary(plan, program, byte_count, file.cases)
  if saves_to_stdout { io.print_error(summary.trim_suffix("\n")) } else { print(summary) }
  0
}

fn warn(warning: Str) {
  claim io.print_error called

  io.print_error("croprisk: warning: {warning}")
}

// Returns the size of the program's file, even if there's nowhere to save it. The text may be huge,
// so it's dropped here, before the cases are answered.
fn save_and_measure(program: Program, out: cli.File?) -> Size {
  text = listing.write(program)
  if out is some(saved) { io.save_or_print(saved.path(), add => add(text)) }
  text.size
}

fn run(source: cli.File, words: [Text]) -> u8 {
  program = read_with(source, listing.parse)
  evidence = parse_evidence(program.factors, words) catch mistake {
    fail Failure { exit_code: exit_trouble, message: mistake.message }
  }

  answer = program.answer(evidence)
  print(report.answer(program, answer))
  if answer is :impossible { exit_impossible } else { 0 }
}

fn print(text: Str) { io.with_stdout(add => add(text)) }

fn complain(exit_code: u8, message: Str) -> u8 {
  io.report(exit_code, "croprisk: {system.unquoted_line(message)}")
}

fn main() -> u8 {
  command = cli.read<Command>("croprisk") catch e { return cli.report(e) }
  perform(command) catch e {
    match e {
      Failure(failure) => complain(failure.exit_code, failure.message)
      io.Error(error) => complain(exit_trouble, "{error}")
    }
  }
}

fn perform(command: Command) -> u8 {
  match command {
    :compile(network, options) => compile(network, options.out)
    :run(program, observations) => run(program, observations)
  }
}
