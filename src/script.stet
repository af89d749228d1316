// The script format, which has one step on each line.
import ./network { Delay, Percent }
import ./protocol { Machine }

pub type Step =
  | log(Text)
  | crash(Machine)
  | restart(Machine)
  | replace(Machine)
  | cut(Machine, Machine)
  | heal(Machine, Machine)
  | loss(Percent)
  | duplicates(Percent)
  | delay(Delay)
  | wait(u32)
  | settle

pub table Problem | message: LogLine {
  not_utf8        | "the line isn't UTF-8"
  unknown_step    | "expected log, crash, restart, replace, cut, heal, loss, duplicates, delay, wait or settle"
  no_entry        | "expected the entry's text"
  bad_machine     | "expected A, B or device"
  bad_link        | "expected two different machines, of A, B and device"
  bad_percent     | "expected a percentage from 0 to 100"
  bad_delay       | "expected a number of ticks from 1 to 10000"
  bad_wait        | "expected a number of ticks from 0 to 4294967295"
  extra_words     | "expected nothing after settle"
}

// Returns none for a blank line or a comment.
pub fn parse_line(bytes: [u8]) -> Step? {
  line = (bytes.utf8() else fail Problem.not_utf8).trim()
  if line.is_empty() or line.starts_with("#") { return none }

  verb = line.words().first() else panic("the line isn't blank")
  rest = line.trim_prefix(verb).trim()
  match verb {
    "log" => if rest.is_empty() { fail Problem.no_entry } else { :log(rest) }
    "crash" => :crash(machine_named(rest) else fail Problem.bad_machine)
    "restart" => :restart(machine_named(rest) else fail Problem.bad_machine)
    "replace" => :replace(machine_named(rest) else fail Problem.bad_machine)
    "cut" | "heal" => {
      (one, other) = link(rest) else fail Problem.bad_link
      if verb == "cut" { :cut(one, other) } else { :heal(one, other) }
    }
    "loss" => :loss(percent(rest) else fail Problem.bad_percent)
    "duplicates" => :duplicates(percent(rest) else fail Problem.bad_percent)
    "delay" => :delay(delay(rest) else fail Problem.bad_delay)
    "wait" => :wait(ticks(rest) else fail Problem.bad_wait)
    "settle" => if rest.is_empty() { :settle } else { fail Problem.extra_words }
    else => fail Problem.unknown_step
  }
}

fn machine_named(word: Str) -> Machine? {
  match word.lower_ascii() {
    "a" => :server(:a)
    "b" => :server(:b)
    "device" => :device
    else => none
  }
}

fn link(text: Str) -> (Machine, Machine)? {
  [first, second] = text.words().list() else return none
  (one, other) = (try machine_named(first), try machine_named(second))
  if one == other { none } else { (one, other) }
}

fn ticks(word: Str) -> u32? { u32.of(try word.to_u64()) }

fn delay(word: Str) -> Delay? { Delay.of(try ticks(word)) }

fn percent(word: Str) -> Percent? { Percent.of(try ticks(word.trim_suffix("%"))) }

// Writes a step as a line of a script.
pub fn line_of(step: Step) -> Text {
  match step {
    :log(entry) => "log {entry}"
    :crash(machine) => "crash {name(machine)}"
    :restart(machine) => "restart {name(machine)}"
    :replace(machine) => "replace {name(machine)}"
    :cut(one, other) => "cut {name(one)} {name(other)}"
    :heal(one, other) => "heal {name(one)} {name(other)}"
    :loss(chance) => "loss {chance}%"
    :duplicates(chance) => "duplicates {chance}%"
    :delay(count) => "delay {count}"
    :wait(count) => "wait {count}"
    :settle => "settle"
  }
}

pub fn name(machine: Machine) -> Str {
  match machine {
    :server(side) => side.label
    :device => "device"
  }
}
