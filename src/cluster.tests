// These tests play out particular failures by hand, choosing which messages get through.
import ./protocol { Membership }

// Ticks the running servers, and delivers whatever passes, along with the replies.
fn Cluster.run(edit self, ticks: Int, running: [Side], passes: fn(Message) -> Bool) {
  for _ in 0..ticks {
    start = @sent_count
    for side in running {
      @offer_entries(side)
      for duty in Duty.all { @perform(side, duty) }
    }

    var id = start
    while id < @sent_count {
      is_down = @wire[id].ends().1 is :server(to) and not running.has(to)
      if not is_down and passes(@wire[id]) { @deliver(id) }
      @discard(id)
      id += 1
    }
  }
}

fn Cluster.run_both(edit self) { @run(100, Side.all, _ => true) }

fn entries(log: [Decree]) -> List<Text> { log.flat_map(decree => decree.batch.entries) }

fn Cluster.entries_of(self, side: Side) -> List<Text> { entries(@server(side).disk.log) }

test "the two servers commit entries together, in order and in batches" {
  var cluster = Cluster.new()
  written: List<Text> = ["1", "2", "3", "4", "5", "5"]
  for entry in written { cluster.write(entry) }
  cluster.run_both()
  expect cluster.entries_of(:a) == written and cluster.entries_of(:b) == written
  expect cluster.committed.map(decree => decree.batch.entries.size) == [4, 2]
  expect cluster.desk.confirmed == 6
}

test "an entry isn't committed on the leader's vote alone" {
  var cluster = Cluster.new()
  cluster.write("pump")
  cluster.run(10, [:a], _ => true)
  expect cluster.committed.is_empty() and cluster.desk.confirmed == 0

  cluster.restart(:a)
  cluster.run_both()
  expect entries(cluster.committed) == ["pump"]
}

test "an entry whose receipt is lost is logged once" {
  var cluster = Cluster.new()
  cluster.write("pump")
  cluster.run(10, Side.all, message => message is not :receipt(_, _))
  cluster.write("valve")
  cluster.run_both()
  expect entries(cluster.committed) == ["pump", "valve"]
}

fn Cluster.memberships(self) -> List<Membership> { @committed.map(decree => decree.membership) }

fn is_between_servers(message: Message) -> Bool { message is :to_peer(_, _, _) }

fn is_for_device(message: Message) -> Bool { message is :to_device(_, _, _) }

test "the device hears nothing while both servers answer" {
  var cluster = Cluster.new()
  for number in 0..9 { cluster.write("{number}") }
  cluster.run(100, Side.all, message => {
    expect not is_for_device(message)
    true
  })

  expect cluster.desk.confirmed == 9
}

test "either server votes the other out with the device, and carries on alone" {
  survivor = each(Side.all)
  var cluster = Cluster.new()
  cluster.write("pump")
  cluster.run_both()
  cluster.run(50, [survivor], _ => true)
  cluster.write("valve")
  cluster.run(50, [survivor], message => not is_for_device(message))
  expect cluster.entries_of(survivor) == ["pump", "valve"]
  expect cluster.memberships() == [:both(:a), :alone(survivor), :alone(survivor)]
}

test "the device settles an unfinished entry before the membership shrinks" {
  var cluster = Cluster.new()
  cluster.write("pump")
  cluster.run(50, [:a], _ => true)
  expect cluster.entries_of(:a) == ["pump"]
  expect cluster.memberships() == [:both(:a), :alone(:a)]
}

test "an entry that only the dead leader and the device voted for is kept" {
  var cluster = Cluster.new()
  cluster.write("pump")
  cluster.run(50, [:a], message => message is not :from_device(_, _, _))
  expect cluster.entries_of(:a).is_empty() and entries(cluster.committed) == ["pump"]

  cluster.run(50, [:b], message => message is not :submit(_, _))
  expect cluster.entries_of(:b) == ["pump"]
  expect cluster.memberships() == [:both(:a), :alone(:b)]
}

test "with the link between the servers cut, only one of them carries on" {
  var cluster = Cluster.new()
  cluster.run(100, Side.all, message => not is_between_servers(message))
  cluster.write("pump")
  cluster.run(100, Side.all, message => not is_between_servers(message))
  winner = cluster.committed[0].membership.leader()
  expect cluster.memberships() == [:alone(winner), :alone(winner)]
  expect cluster.entries_of(winner) == ["pump"] and cluster.entries_of(winner.other()).is_empty()
}

test "without the device nobody is voted out, and the servers resume when they meet" {
  running = each(Side.all)
  var cluster = Cluster.new()
  cluster.write("pump")
  cluster.run(100, [running], message => not is_for_device(message))
  expect cluster.committed.is_empty()

  cluster.run(100, Side.all, message => not is_for_device(message))
  expect cluster.entries_of(:b) == ["pump"] and cluster.memberships() == [:both(:a)]
}

test "once the survivor has saved the outcome, the device forgets it and is left alone" {
  var cluster = Cluster.new()
  cluster.write("pump")
  cluster.run(50, [:a], _ => true)
  expect cluster.device.forgotten == 2
  expect cluster.device.cells == Device.new().cells

  cluster.write("valve")
  cluster.run(50, [:a], message => {
    expect not is_for_device(message)
    true
  })

  expect cluster.entries_of(:a) == ["pump", "valve"]
}

fn is_about_slot_1(message: Message) -> Bool {
  message is :to_device(_, _, :prepare(1, _) | :accept(1, _))
}

test "the device keeps a vote while a silent server that lacks it is still a member" {
  var cluster = Cluster.new()
  cluster.write("pump")
  cluster.run(100, [:a], message => not is_about_slot_1(message))
  expect cluster.entries_of(:a) == ["pump"] and cluster.device.vote(0) is not none

  cluster.run_both()
  expect cluster.entries_of(:b) == ["pump"] and cluster.device.vote(0) is none
  expect cluster.memberships() == [:both(:a)]
}

test "the device is released even if the survivor crashes first" {
  var cluster = Cluster.new()
  cluster.run(50, [:b], message => message is not :to_device(_, _, :status))
  expect cluster.device.vote(0) is not none

  cluster.restart(:b)
  cluster.run(5, [:b], _ => true)
  expect cluster.device.vote(0) is none
}

test "a removed server can't take over, whether or not the device has forgotten its removal" {
  (survivor, is_released) = (each(Side.all), each(true, false))
  var cluster = Cluster.new()
  cluster.write("pump")
  cluster.run(50, [survivor], message => is_released or message is not :to_device(_, _, :status))
  committed = copy cluster.committed
  expect entries(committed) == ["pump"]

  cluster.write("valve")
  cluster.run(200, [survivor.other()], _ => true)
  expect cluster.committed == committed

  // From a device that still holds its votes, it learns the log as far as its own removal.
  removal = cluster.memberships().find(:alone(survivor)) else panic("nobody was removed")
  learned = if is_released { 0 } else { removal + 1 }
  expect cluster.server(survivor.other()).disk.log == committed[..learned]
}

test "a server that returns catches up, rejoins, and can then take over" {
  survivor = each(Side.all)
  var cluster = Cluster.new()
  for number in 0..300 { cluster.write("{number}") }
  cluster.run(200, [survivor], _ => true)
  expect cluster.desk.confirmed == 300

  cluster.restart(survivor.other())
  cluster.run_both()
  expect cluster.memberships().last() == :both(survivor)
  expect cluster.a.disk.log == cluster.b.disk.log

  cluster.write("last")
  cluster.run(50, [survivor.other()], _ => true)
  expect cluster.entries_of(survivor.other()) == cluster.desk.entries
}

test "a server that's heard but lacks part of the log stays out, and doesn't hold the log up" {
  var cluster = Cluster.new()
  cluster.run(50, [:a], _ => true)
  for number in 0..20 { cluster.write("{number}") }
  cluster.run(200, Side.all, message => message is not :to_peer(:b, _, _))
  expect cluster.desk.confirmed == 20
  expect cluster.memberships().all(membership => membership == :alone(:a))
}

test "a server rejoins even while entries keep coming" {
  var cluster = Cluster.new()
  for number in 0..2000 { cluster.write("{number}") }
  cluster.run(100, [:a], _ => true)
  cluster.run(20, Side.all, _ => true)
  expect cluster.desk.confirmed < 2000 and cluster.memberships().last() == :both(:a)
}
