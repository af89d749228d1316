import cli
import io
import ./report
import ./script { Step }
import ./simulation { Simulation }
import ./storm

// Simulates two servers and a spare voter that keep a maintenance log under Cheap Paxos.
data Options {
  seed: u64 = 1,  // the same seed gives the same run
  command: Command,
}

type Command =
  | run(script: cli.File?)  // play a script, or standard input, and report what happened
  | random(Storm)           // print a script of random failures and returns

data Storm {
  failures: u32 = 10,  // how many things go wrong
}

Options is cli.Cli { seed as "--seed N", command as "COMMAND" }
Storm is cli.Cli { failures as "--failures N" }

type BadLine { number: Int, problem: script.Problem }

fn read_script(file: cli.File?) -> List<Step> {
  var steps = List<Step>(), number = 0
  io.reader_or_stdin(file?.path()).each_line(line => {
    number += 1
    step = script.parse_line(line) catch problem { fail BadLine { number, problem } }
    if step is some(next) { steps.push(next) }
  })

  steps
}

fn play(file: cli.File?, seed: u64) -> u8 {
  steps = read_script(file) catch e {
    return match e {
      BadLine(bad) => io.report(1, "spare: line {bad.number}: {bad.problem.message}")
      io.Error(reason) => io.report(2, "spare: {reason}")
    }
  }

  print(add => add(report.render(Simulation.play(seed, steps))))
}

fn print(fill: fn(fn([u8]) fails io.Error) fails io.Error) -> u8 {
  io.with_stdout(fill) catch e { return io.report(3, "spare: output was lost: {e}") }
  0
}

fn main() -> u8 {
  options = cli.read<Options>("spare") catch e { return cli.report(e) }
  match options.command {
    :run(file) => play(file, options.seed)
    :random(Storm { failures }) => {
      print(add => storm.each_step(options.seed, failures, step => add("{script.line_of(step)}\n")))
    }
  }
}
