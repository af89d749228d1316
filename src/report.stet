// What the command prints after a run.
import printf
import ./journal { Event, Storage }
import ./protocol { Batch, Decree, Membership, Side }
import ./script
import ./simulation { Order, Simulation }

pub fn render(run: Simulation) -> Text { [timeline(run), brief(run), device(run)].join("\n") }

// The sections that say where a run ended up.
pub fn brief(run: Simulation) -> Text {
  var sections: List<Text> = [log(run), memberships(run), servers(run)]
  orders = run.orders.all()
  if not orders.is_empty() { sections.push(replacements(orders)) }
  sections.join("\n")
}

fn timeline(run: Simulation) -> Text {
  width = "{run.now}".size
  var text = "Timeline: {run.now.with_noun("tick", "ticks")}\n"
  for (tick, event) in run.journal.events {
    text.add("  {"{tick}".pad_start(width)}  {narrate(event, run.cluster.committed)}\n")
  }

  text
}

fn narrate(event: Event, committed: [Decree]) -> Text {
  match event {
    :scripted(step) => "> {script.line_of(step)}"
    :lost_peer(side) => "{side.label} finds {side.other().label} unresponsive"
    :device_voted(slot) => "the device votes in slot {slot}, for {summary(committed[slot])}"
    :device_forgot(slot) => "the device forgets slot {slot}"
    :new_membership(slot, :alone(member)) => "slot {slot} removes {member.other().label}"
    :new_membership(slot, :both(leader)) => "slot {slot} lets {leader.other().label} rejoin"
    :stopped(side) => "{side.label} is stopped to be replaced"
    :started_again(side) => "{side.label} is started again"
    :replaced(side) => "{side.label} is replaced"
    :device_replaced => "the device is replaced"
    :stalled => "gave up waiting for the cluster to settle"
  }
}

fn summary(decree: Decree) -> Text {
  Batch { after, entries } = decree.batch
  match entries.size {
    0 => describe(decree.membership)
    1 => "entry {after + 1}"
    else => "entries {after + 1} to {after + entries.size}"
  }
}

fn log(run: Simulation) -> Text {
  var lines = "", count = 0
  for slot, decree in run.cluster.committed {
    for entry in decree.batch.entries {
      count += 1
      lines.add("  {count}. [slot {slot}] {printf.replace_control_chars(entry)}\n")
    }
  }

  waiting = run.cluster.desk.entries[count..]
  for entry in waiting {
    lines.add("  waiting: {printf.replace_control_chars(entry)}\n")
  }

  "Log: {count} committed, {waiting.size} waiting\n{lines}"
}

fn memberships(run: Simulation) -> Text {
  committed = run.cluster.committed
  var text = "Memberships\n"
  for slot in 0..=committed.size {
    membership = protocol.membership_at(committed, slot)
    if slot == 0 or membership != protocol.membership_at(committed, slot - 1) {
      text.add("  from slot {slot}: {describe(membership)}\n")
    }
  }

  text
}

fn describe(membership: Membership) -> Text {
  match membership {
    :both(leader) => "A and B, led by {leader.label}"
    :alone(member) => "{member.label} alone"
  }
}

fn servers(run: Simulation) -> Text {
  membership = run.cluster.membership()
  slots = run.cluster.committed.size.with_noun("slot", "slots")
  var text = "Servers\n"
  for side in Side.all {
    power = if run.is_up(:server(side)) { "up" } else { "down" }
    role = if membership.leader() == side {
      "leader"
    } else if run.cluster.is_joining(side) {
      "joining"
    } else if membership.has(side) {
      "follower"
    } else {
      "removed"
    }

    saved = run.cluster.server(side).disk.log.size.with_commas()
    text.add("  {side.label}: {power}, {role}, holds {saved} of {slots}\n")
  }

  text
}

fn replacements(orders: [Order]) -> Text {
  var text = "Replacements\n"
  for order in orders {
    text.add("  {script.name(order.machine)}: {order.stage.name}\n")
  }

  text
}

fn device(run: Simulation) -> Text {
  messages = run.journal.device_messages.with_noun("message", "messages")
  entries = run.journal.device_entries.with_noun("entry", "entries")
  "Device: {if run.is_up(:device) { "up" } else { "down" }}\n"
    + "  received: {messages}, carrying {entries}\n"
    + "  peak storage: {amount(run.journal.peak)}\n"
    + "  storage now: {amount(run.journal.storage)}\n"
}

fn amount(storage: Storage) -> Text {
  votes = storage.votes.with_noun("vote", "votes")
  entries = storage.entries.with_noun("entry", "entries")
  "{votes}, {entries}, {storage.text_bytes.with_noun("byte", "bytes")} of text"
}
