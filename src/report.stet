// What the command prints after a run.
import printf
import ./protocol { Membership, Side }
import ./simulation { Simulation }

pub fn render(run: Simulation) -> Text { [log(run), memberships(run), servers(run)].join("\n") }

fn log(run: Simulation) -> Text {
  var lines = "", count = 0
  for slot, decree in run.cluster.committed {
    for entry in decree.batch.entries {
      count += 1
      lines.add("  {count}. [slot {slot}] {printf.replace_control_chars(entry)}\n")
    }
  }

  waiting = run.cluster.desk.entries[count..]
  for entry in waiting {
    lines.add("  waiting: {printf.replace_control_chars(entry)}\n")
  }

  "Log: {count} committed, {waiting.size} waiting\n{lines}"
}

fn memberships(run: Simulation) -> Text {
  committed = run.cluster.committed
  var text = "Memberships\n"
  for slot in 0..=committed.size {
    membership = protocol.membership_at(committed, slot)
    if slot == 0 or membership != protocol.membership_at(committed, slot - 1) {
      text.add("  from slot {slot}: {describe(membership)}\n")
    }
  }

  text
}

fn describe(membership: Membership) -> Text {
  match membership {
    :both(leader) => "A and B, led by {leader.label}"
    :alone(member) => "{member.label} alone"
  }
}

fn servers(run: Simulation) -> Text {
  membership = run.cluster.membership()
  slots = run.cluster.committed.size.with_noun("slot", "slots")
  var text = "Servers\n"
  for side in Side.all {
    power = if run.is_up(:server(side)) { "up" } else { "down" }
    role = if membership.leader() == side {
      "leader"
    } else if membership.has(side) {
      "follower"
    } else {
      "removed"
    }

    saved = run.cluster.server(side).disk.log.size.with_commas()
    text.add("  {side.label}: {power}, {role}, holds {saved} of {slots}\n")
  }

  text
}
