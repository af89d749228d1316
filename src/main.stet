import cli
import io
import ./report
import ./script { Step }
import ./simulation { Simulation }
import ./storm

// Simulates two servers and a spare voter that keep a maintenance log under Cheap Paxos.
data Options {
  seed: u64 = 1,  // the same seed gives the same run
  command: Command,
}

type Command =
  | run(script: cli.File?, Run)  // play a script, or standard input, and report what happened
  | random(Storm)                // print a script of random failures and returns

data Run {
  brief: Bool,  // leave out the timeline and the device, so that runs can be compared
}

data Storm {
  failures: u32 = 10,     // how many things go wrong
  replacements: u32 = 0,  // how many times a server is ordered to be replaced
}

Options is cli.Cli { seed as "--seed N", command as "COMMAND" }
Run is cli.Cli

Storm is cli.Cli {
  failures as "--failures N", replacements as "--replacements N"
}

type BadLine { number: Int, problem: script.Problem }

fn read_script(file: cli.File?) -> List<Step> {
  var steps = List<Step>(), number = 0
  io.reader_or_stdin(file?.path()).each_line(line => {
    number += 1
    step = script.parse_line(line) catch problem { fail BadLine { number, problem } }
    if step is some(next) { steps.push(next) }
  })

  steps
}

fn play(file: cli.File?, seed: u64, is_brief: Bool) -> u8 {
  steps = read_script(file) catch e {
    return match e {
      BadLine(bad) => io.report(1, "spare: line {bad.number}: {bad.problem.message}")
      io.Error(reason) => io.report(2, "spare: {reason}")
    }
  }

  run = Simulation.play(seed, steps)
  print(add => add(if is_brief { report.brief(run) } else { report.render(run) }))
}

fn print(fill: fn(fn([u8]) fails io.Error) fails io.Error) -> u8 {
  io.with_stdout(fill) catch e { return io.report(3, "spare: output was lost: {e}") }
  0
}

fn main() -> u8 {
  options = cli.read<Options>("spare") catch e { return cli.report(e) }
  match options.command {
    :run(file, Run { brief }) => play(file, options.seed, brief)
    :random(Storm { failures, replacements }) => {
      print(
        add => storm.each_step(
          options.seed,
          failures,
          replacements,
          step => add("{script.line_of(step)}\n"),
        )
      )
    }
  }
}
