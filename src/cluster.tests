// These tests play out particular failures by hand, choosing which messages get through. The last
// ones leave every choice to an adversary.
import random
import ./helpers { entries }

// Ticks the running servers, and delivers whatever passes, along with the replies.
fn Cluster.run(edit self, ticks: Int, running: [Side], passes: fn(Message) -> Bool) {
  for _ in 0..ticks {
    start = @sent_count
    for side in running {
      @offer_entries(side)
      for duty in Duty.all { @perform(side, duty) }
    }

    var id = start
    while id < @sent_count {
      is_down = @wire[id].ends().1 is :machine(:server(to)) and not running.has(to)
      if not is_down and passes(@wire[id]) { @deliver(id) }
      @discard(id)
      id += 1
    }
  }
}

fn Cluster.run_both(edit self) { @run(100, Side.all, _ => true) }

fn Cluster.entries_of(self, side: Side) -> List<Text> { entries(@server(side).disk.log) }

test "the two servers commit entries together, in order and in batches" {
  var cluster = Cluster.new()
  written: List<Text> = ["1", "2", "3", "4", "5", "5"]
  for entry in written { cluster.write(entry) }
  cluster.run_both()
  expect cluster.entries_of(:a) == written and cluster.entries_of(:b) == written
  expect cluster.committed.map(decree => decree.batch.entries.size) == [4, 2]
  expect cluster.desk.confirmed == 6
}

test "an entry isn't committed on the leader's vote alone" {
  var cluster = Cluster.new()
  cluster.write("pump")
  cluster.run(10, [:a], _ => true)
  expect cluster.committed.is_empty() and cluster.desk.confirmed == 0

  cluster.restart(:a)
  cluster.run_both()
  expect entries(cluster.committed) == ["pump"]
}

test "a restarted server has forgotten the entries that it was offered" {
  is_restarted = each(true, false)
  var cluster = Cluster.new()
  cluster.write("pump")
  cluster.offer_entries(:a)
  cluster.deliver(0)
  if is_restarted { cluster.restart(:a) }
  cluster.run(100, Side.all, message => message is not :submit(_, _))
  expect cluster.committed.is_empty() == is_restarted
}

test "an entry whose receipt is lost is logged once" {
  var cluster = Cluster.new()
  cluster.write("pump")
  cluster.run(10, Side.all, message => message is not :receipt(_, _))
  cluster.write("valve")
  cluster.run_both()
  expect entries(cluster.committed) == ["pump", "valve"]
}

fn Cluster.memberships(self) -> List<Membership> { @committed.map(decree => decree.membership) }

fn is_between_servers(message: Message) -> Bool { message is :to_peer(_, _, _, _) }

fn is_for_device(message: Message) -> Bool { message is :to_device(_, _, _) }

test "the device hears nothing while both servers answer" {
  var cluster = Cluster.new()
  for number in 0..9 { cluster.write("{number}") }
  cluster.run(100, Side.all, message => {
    expect not is_for_device(message)
    true
  })

  expect cluster.desk.confirmed == 9
}

test "either server votes the other out with the device, and carries on alone" {
  survivor = each(Side.all)
  var cluster = Cluster.new()
  cluster.write("pump")
  cluster.run_both()
  cluster.run(50, [survivor], _ => true)
  cluster.write("valve")
  cluster.run(50, [survivor], message => not is_for_device(message))
  expect cluster.entries_of(survivor) == ["pump", "valve"]
  expect cluster.memberships() == [:both(:a), :alone(survivor), :alone(survivor)]
}

test "the device settles an unfinished entry before the membership shrinks" {
  var cluster = Cluster.new()
  cluster.write("pump")
  cluster.run(50, [:a], _ => true)
  expect cluster.entries_of(:a) == ["pump"]
  expect cluster.memberships() == [:both(:a), :alone(:a)]
}

test "an entry that only the dead leader and the device voted for is kept" {
  var cluster = Cluster.new()
  cluster.write("pump")
  cluster.run(50, [:a], message => message is not :from_device(_, _, _))
  expect cluster.entries_of(:a).is_empty() and entries(cluster.committed) == ["pump"]

  cluster.run(50, [:b], message => message is not :submit(_, _))
  expect cluster.entries_of(:b) == ["pump"]
  expect cluster.memberships() == [:both(:a), :alone(:b)]
}

test "when both servers have proposed for a slot, the later proposal stands" {
  var cluster = Cluster.new()
  cluster.write("pump")

  // A's entry never reaches B. B has the device vote A out, but doesn't hear that it did.
  cluster.run(5, [:a], _ => true)
  cluster.run(50, [:b], message => message is not :from_device(_, _, :outcome(_, _)))
  expect cluster.memberships() == [:alone(:b)]
  expect cluster.a.disk.proposal is not none and cluster.b.disk.proposal is not none

  // A is told no outcome. It bids again, and finds B's proposal in B's promise.
  cluster.run(50, Side.all, message => {
    is_between_servers(message)
      and message is not :to_peer(:a, _, _, :accept(_, _) | :outcome(_, _))
  })

  expect cluster.a.disk.proposal?.decree == cluster.committed[0]

  cluster.run(100, Side.all, message => not is_for_device(message))
  expect cluster.memberships() == [:alone(:b), :alone(:b), :both(:b)]
  expect cluster.entries_of(:a) == ["pump"] and cluster.entries_of(:b) == ["pump"]
}

test "with the link between the servers cut, only one of them carries on" {
  var cluster = Cluster.new()
  cluster.run(100, Side.all, message => not is_between_servers(message))
  cluster.write("pump")
  cluster.run(100, Side.all, message => not is_between_servers(message))
  winner = cluster.committed[0].membership.leader()
  expect cluster.memberships() == [:alone(winner), :alone(winner)]
  expect cluster.entries_of(winner) == ["pump"] and cluster.entries_of(winner.other()).is_empty()
}

test "without the device nobody is voted out, and the servers resume when they meet" {
  running = each(Side.all)
  var cluster = Cluster.new()
  cluster.write("pump")
  cluster.run(100, [running], message => not is_for_device(message))
  expect cluster.committed.is_empty()

  cluster.run(100, Side.all, message => not is_for_device(message))
  expect cluster.entries_of(:b) == ["pump"] and cluster.memberships() == [:both(:a)]
}

test "once the survivor has saved the outcome, the device forgets it and is left alone" {
  var cluster = Cluster.new()
  cluster.write("pump")
  cluster.run(50, [:a], _ => true)
  expect cluster.device.forgotten == 2
  expect cluster.device.cells == Device.new().cells

  cluster.write("valve")
  cluster.run(50, [:a], message => {
    expect not is_for_device(message)
    true
  })

  expect cluster.entries_of(:a) == ["pump", "valve"]
}

fn is_about_slot_1(message: Message) -> Bool {
  message is :to_device(_, _, :prepare(1, _) | :accept(1, _))
}

test "the device keeps a vote while a silent server that lacks it is still a member" {
  var cluster = Cluster.new()
  cluster.write("pump")
  cluster.run(100, [:a], message => not is_about_slot_1(message))
  expect cluster.entries_of(:a) == ["pump"] and cluster.device.vote(0) is not none

  cluster.run_both()
  expect cluster.entries_of(:b) == ["pump"] and cluster.device.vote(0) is none
  expect cluster.memberships() == [:both(:a)]
}

test "the device is released even if the survivor crashes first" {
  var cluster = Cluster.new()
  cluster.run(50, [:b], message => message is not :to_device(_, _, :status))
  expect cluster.device.vote(0) is not none

  cluster.restart(:b)
  cluster.run(5, [:b], _ => true)
  expect cluster.device.vote(0) is none
}

test "a removed server can't take over, whether or not the device has forgotten its removal" {
  (survivor, is_released) = (each(Side.all), each(true, false))
  var cluster = Cluster.new()
  cluster.write("pump")
  cluster.run(50, [survivor], message => is_released or message is not :to_device(_, _, :status))
  committed = copy cluster.committed
  expect entries(committed) == ["pump"]

  cluster.write("valve")
  cluster.run(200, [survivor.other()], _ => true)
  expect cluster.committed == committed

  // From a device that still holds its votes, it learns the log as far as its own removal.
  removal = cluster.memberships().find(:alone(survivor)) else panic("nobody was removed")
  learned = if is_released { 0 } else { removal + 1 }
  expect cluster.server(survivor.other()).disk.log == committed[..learned]
}

test "a removed server stops asking once it finds that the device has moved on" {
  var cluster = Cluster.new()
  cluster.run(50, [:a], _ => true)
  cluster.write("pump")
  cluster.run(30, [:b], _ => true)
  cluster.run(100, [:b], message => {
    expect not is_for_device(message)
    true
  })

  expect cluster.memberships() == [:alone(:a)]
}

test "a server that returns catches up, rejoins, and can then take over" {
  survivor = each(Side.all)
  var cluster = Cluster.new()
  for number in 0..300 { cluster.write("{number}") }
  cluster.run(200, [survivor], _ => true)
  expect cluster.desk.confirmed == 300

  cluster.restart(survivor.other())
  cluster.run_both()
  expect cluster.memberships().last() == :both(survivor)
  expect cluster.a.disk.log == cluster.b.disk.log

  cluster.write("last")
  cluster.run(50, [survivor.other()], _ => true)
  expect cluster.entries_of(survivor.other()) == cluster.desk.entries
}

test "a server that's heard but lacks part of the log stays out, and doesn't hold the log up" {
  var cluster = Cluster.new()
  cluster.run(50, [:a], _ => true)
  for number in 0..20 { cluster.write("{number}") }
  cluster.run(200, Side.all, message => message is not :to_peer(:b, _, _, _))
  expect cluster.desk.confirmed == 20
  expect cluster.memberships().all(membership => membership == :alone(:a))
}

test "while a removed server is heard but behind, a batch is committed every 16 ticks" {
  var cluster = Cluster.new()
  cluster.run(50, [:a], _ => true)
  for number in 0..100 { cluster.write("{number}") }
  cluster.run(5, Side.all, message => message is not :to_peer(:b, _, _, _))
  before = cluster.committed.size
  cluster.run(16 * 17, Side.all, message => message is not :to_peer(:b, _, _, _))
  expect cluster.committed.size == before + 17
}

test "a server rejoins even while entries keep coming" {
  var cluster = Cluster.new()
  for number in 0..2000 { cluster.write("{number}") }
  cluster.run(100, [:a], _ => true)
  cluster.run(20, Side.all, _ => true)
  expect cluster.desk.confirmed < 2000 and cluster.memberships().last() == :both(:a)
}

test "a server that hears of a slot it lacks, and then nothing more, still takes over" {
  var cluster = Cluster.new()
  cluster.write("pump")

  // B votes for the entry, but A gets only a heartbeat that says how long B's log is.
  cluster.run(2, Side.all, message => message is not :to_peer(:a, _, _, _))
  cluster.run(30, [:b], message => not is_for_device(message))
  heartbeat = cluster.sent_count
  cluster.perform(:b, :update_peer)
  cluster.deliver(heartbeat)
  expect cluster.a.disk.log.size == 0 and cluster.a.disk.peer_saved == 1

  cluster.run(50, [:a], _ => true)
  expect cluster.entries_of(:a) == ["pump"] and cluster.memberships() == [:both(:a), :alone(:a)]
}

// Has the other server vote this one out, and swaps it for a new machine.
fn Cluster.swap(edit self, side: Side) {
  @run(50, [side.other()], _ => true)
  @replace(side)
}

test "a new machine starts blank, copies the log, rejoins, and can then take over" {
  side = each(Side.all)
  var cluster = Cluster.new()
  for number in 0..300 { cluster.write("{number}") }
  cluster.run(200, Side.all, _ => true)
  cluster.swap(side)
  expect cluster.server(side).disk.log.is_empty() and cluster.committed.size == 76

  cluster.run_both()
  expect cluster.memberships()[75..] == [:alone(side.other()), :both(side.other())]
  expect cluster.server(side).disk.log == cluster.committed

  cluster.write("last")
  cluster.run(50, [side], _ => true)
  expect cluster.entries_of(side) == cluster.desk.entries
}

test "a new machine isn't let in on the old one's word, whenever that arrives" {
  is_late = each(true, false)
  var cluster = Cluster.new()

  // B learns of its removal from the device, and says that it holds the whole log.
  cluster.run(50, [:a], message => message is not :to_device(_, _, :status))
  cluster.write("pump")
  cluster.run(50, [:b], message => message is not :submit(_, _))
  expect cluster.b.disk.log == cluster.committed
  word = cluster.sent_count
  cluster.perform(:b, :update_peer)

  if not is_late { cluster.deliver(word) }
  cluster.replace(:b)
  if is_late { cluster.deliver(word) }
  cluster.perform(:a, :drive)
  expect cluster.memberships() == [:alone(:a)]

  cluster.run_both()
  expect cluster.entries_of(:b) == ["pump"] and cluster.membership() == :both(:a)
}

test "a new machine gives no promise or vote that the old one was asked for" {
  var cluster = Cluster.new()
  cluster.swap(:b)
  decree = Decree { batch: protocol.Batch { after: 0, entries: ["pump"] }, membership: :both(:a) }
  request: Note = each(Note.prepare(0, 1), :accept(0, protocol.Proposal { ballot: 0, decree }))
  var machine = copy cluster.b
  expect machine.react(:message(:to_peer(:b, 0, 0, request))) is none
  expect machine.disk == cluster.b.disk
}

test "a blank machine doesn't take itself for the first leader, or wake the device" {
  var cluster = Cluster.new()
  cluster.swap(:a)
  cluster.write("pump")
  cluster.run(100, [:a], message => {
    expect message is :submit(_, _) | :receipt(_, _)
    true
  })

  expect cluster.a.disk.proposal is none and cluster.a.disk.promised == 0
}

test "a new machine decides nothing from a slot in which the old one was alone" {
  var cluster = Cluster.new()
  for number in 0..300 { cluster.write("{number}") }
  cluster.run(200, [:b], _ => true)
  cluster.run_both()
  cluster.swap(:b)

  // It gets the first 64 slots, and no more.
  cluster.run(5, Side.all, message => message is not :to_peer(:b, _, _, :outcome(1..=99, _)))
  expect cluster.b.disk.log.size == 64 and cluster.b.disk.membership() == :alone(:b)
  expect not cluster.b.is_sole_member()

  cluster.write("pump")
  cluster.run(100, [:b], _ => true)
  expect cluster.b.disk.log.size == 64
}

test "a new device helps to vote out either server, however long the log is" {
  (survivor, count) = (each(Side.all), each(0, 1, 50))
  var cluster = Cluster.new()
  for number in 0..count { cluster.write("{number}") }
  cluster.run_both()
  cluster.replace_device()
  cluster.write("pump")
  cluster.run(100, [survivor], _ => true)
  expect cluster.membership() == :alone(survivor)
  expect cluster.entries_of(survivor) == cluster.desk.entries
}

test "the device can't be spared until every member has saved what it voted for" {
  var cluster = Cluster.new()
  cluster.write("pump")

  // At first neither server has the entry, and then only A.
  cluster.run(50, [:a], message => message is not :from_device(_, _, _))
  expect cluster.entries_of(:a).is_empty() and not cluster.can_spare_device()
  cluster.run(50, [:a], message => not is_about_slot_1(message))
  expect cluster.entries_of(:a) == ["pump"] and not cluster.can_spare_device()

  // B is voted out, and at first A doesn't hear of it.
  cluster.run(50, [:a], message => message is not :from_device(_, _, :outcome(_, _)))
  expect cluster.membership() == :alone(:a) and not cluster.can_spare_device()
  cluster.run(50, [:a], message => message is not :to_device(_, _, :status))
  expect cluster.device.vote(1) is not none and cluster.can_spare_device()
}

test "a new device doesn't help a removed server to take over" {
  survivor = each(Side.all)
  var cluster = Cluster.new()
  cluster.run(50, [survivor], _ => true)
  cluster.replace_device()
  cluster.write("pump")
  cluster.run(200, [survivor.other()], _ => true)
  expect cluster.server(survivor.other()).disk.log.is_empty()
  expect cluster.memberships() == [:alone(survivor)]
}

test "a new device refuses a ballot that the old one had promised to refuse" {
  var cluster = Cluster.new()
  cluster.write("pump")

  // A proposes the entry to nobody. B gets the device's promise, and proposes to remove A.
  cluster.run(5, [:a], _ => true)
  cluster.run(50, [:b], message => message is not :to_device(_, _, :accept(_, _)))
  expect cluster.a.disk.proposal is not none and cluster.b.disk.proposal is not none

  // B's proposal can still win by A's vote, so A's mustn't win by the new device's.
  cluster.replace_device()
  cluster.run(50, [:a], message => message is not :from_device(_, _, _))
  expect cluster.committed.is_empty()

  cluster.run_both()
  expect cluster.entries_of(:a) == ["pump"] and cluster.a.disk.log == cluster.b.disk.log
}

// Takes steps at random, and checks each rule in NOTES.md from the outside after every one.
type Adversary {
  cluster: Cluster,
  rng: random.Rng,
  silence: [Int; 2] = [0, 0],  // each server's ticks since it started or heard from the other
  has_heard: [Bool; 2] = [false, false],  // from the other, since it started
  swaps: Bool = false,  // whether it replaces servers
  swaps_device: Bool = false,
  first_id: [Size; 2] = [0, 0],           // a server's earlier messages came from an old machine
  swapped_at: [Size?; 2] = [none, none],  // the log's length when each was last replaced
}

// Says whether the server is a new machine that lacks the slot that lets it in.
fn Adversary.is_copying(self, side: Side) -> Bool {
  start = @swapped_at[Int(side)] else return false
  log = @cluster.server(side).disk.log
  log.size <= start or log[start..].all(decree => decree.membership == :alone(side.other()))
}

fn Adversary.swap(edit self, side: Side) {
  if not @cluster.server(side.other()).is_sole_member() { return }

  // Mostly leaves a new machine time to get in.
  if @is_copying(side) and @rng.below(20) > 0 { return }

  @cluster.replace(side)
  expect @cluster.server(side).disk.log.is_empty()
  expect @cluster.server(side.other()).disk.log == @cluster.committed
  @silence[Int(side)] = 0
  @has_heard = [false, false]
  @first_id[Int(side)] = @cluster.sent_count
  @swapped_at[Int(side)] = @cluster.committed.size
}

fn Adversary.swap_device(edit self) {
  members = latest_members(@cluster.committed)
  is_needed = any slot in 0..@cluster.committed.size {
    @cluster.device.vote(slot) is not none
      and members.any(side => @cluster.server(side).disk.log.size <= slot)
  }

  expect @cluster.can_spare_device() == not is_needed
  if not @cluster.can_spare_device() { return }

  before = copy @cluster
  @cluster.replace_device()
  expect @cluster.device.cells.all(cell => cell is :open(_))
  check_device(before, @cluster)
}

fn Adversary.step(edit self) {
  if @swaps and @rng.below(30) == 0 { @swap(Side.all[@rng.below(2)]) }
  if @swaps_device and @rng.below(10) == 0 { @swap_device() }

  before = copy @cluster
  newcomers = Side.all.filter(each => @is_copying(each))
  side = Side.all[@rng.below(2)]
  match @rng.below(100) {
    0 => {
      @cluster.restart(side)
      @silence[Int(side)] = 0
      @has_heard[Int(side)] = false
    }
    1..=3 => @cluster.write("entry {@cluster.desk.entries.size}")
    4..=11 => {
      ticks = @rng.below(40)
      for _ in 0..ticks { @cluster.perform(side, :keep_time) }
      @silence[Int(side)] += ticks
    }
    12..=15 => @cluster.offer_entries(side)
    16..=29 => @cluster.perform(side, :drive)
    30..=32 => @cluster.perform(side, :update_peer)
    33..=34 => @cluster.perform(side, :release_device)
    else => @move_a_message()
  }

  for id in before.sent_count..@cluster.sent_count {
    if @cluster.wire[id] is :to_device(from, _, note) and note is not :status {
      expect @silence[Int(from)] >= 20
    }
  }

  // A lone server gives up being its own quorum only for a peer that has shown that it's alive.
  if before.membership() is :alone(member) and @cluster.membership() is :both(_) {
    expect @has_heard[Int(member)] and @silence[Int(member)] < 20
  }

  check_log(before, @cluster)
  check_device(before, @cluster)
  check_members(before, @cluster)
  for newcomer in newcomers { check_newcomer(before, @cluster, newcomer) }
  expect Side.all.all(each => @cluster.server(each).disk.is_copying() == @is_copying(each))
}

// Mostly picks a recent message, so that ballots finish, but any message ever sent may turn up.
fn Adversary.move_a_message(edit self) {
  if @cluster.sent_count == 0 { return }
  reach = if @rng.below(6) == 0 { @cluster.sent_count } else { min(4, @cluster.sent_count) }
  id = @cluster.sent_count - 1 - @rng.below(reach)
  message = @cluster.wire.get(id) else return
  if message is :to_peer(to, _, _, _) and id >= @first_id[Int(to.other())] {
    @silence[Int(to)] = 0
    @has_heard[Int(to)] = true
  }

  @cluster.deliver(id)
  if @rng.below(10) < 8 { @cluster.discard(id) }
}

fn begins_with(log: [Decree], start: [Decree]) -> Bool { log.first_items(start.size) == start }

fn latest_members(log: [Decree]) -> List<Side> {
  if log.last()?.membership is some(:alone(side)) { [side] } else { [:a, :b] }
}

fn check_log(before: Cluster, after: Cluster) {
  expect begins_with(after.committed, before.committed)
  for side in Side.all {
    expect begins_with(after.server(side).disk.log, before.server(side).disk.log)
    expect begins_with(after.committed, after.server(side).disk.log)
  }

  logged = entries(after.committed)
  expect logged == after.desk.entries.first_items(logged.size)
  expect after.desk.confirmed <= logged.size
}

fn check_device(before: Cluster, after: Cluster) {
  for slot in before.device.forgotten..before.device.forgotten + 2 {
    some(vote) = before.device.vote(slot) else continue
    expect after.committed.get(slot) == vote
    if after.device.vote(slot) == vote { continue }
    for side in latest_members(after.committed) {
      expect after.server(side).disk.log.get(slot) == vote
    }
  }

  batches = after.device.cells.count(cell => {
    cell is :voted(decree) and not decree.batch.entries.is_empty()
  })

  expect batches <= 1
}

fn check_members(before: Cluster, after: Cluster) {
  // The lead changes only when the leader is voted out.
  leader = before.membership().leader()
  expect after.membership().leader() == leader
    or latest_members(after.committed) == [leader.other()]

  [member] = latest_members(before.committed) else return
  if after.committed.size == before.committed.size { return }
  expect after.server(member).disk.log == after.committed
  expect after.committed.last()?.membership.leader() == member
  if latest_members(after.committed) != [member] {
    expect before.server(member.other()).disk.log == before.committed
  }
}

// A new machine takes no part in deciding a slot.
fn check_newcomer(before: Cluster, after: Cluster, side: Side) {
  disk = after.server(side).disk
  expect disk.promised == 0 and disk.proposal is none
  expect disk.log == before.server(side).disk.log or after.committed == before.committed
  for id in before.sent_count..after.sent_count {
    message = after.wire[id]
    if message.ends().0 == :machine(:server(side)) {
      expect message is :receipt(_, _) | :to_peer(_, _, _, :status | :outcome(_, _))
    }
  }
}

fn abused_cluster(
  seed: Int,
  steps: Int,
  swaps: Bool = false,
  swaps_device: Bool = false,
) -> Cluster {
  var adversary = Adversary { cluster: Cluster.new(), rng: random.new(seed), swaps, swaps_device }
  for _ in 0..steps { adversary.step() }
  adversary.cluster
}

test "no order of events breaks a rule, and everything recovers afterward" (seed: Int) {
  var cluster = abused_cluster(seed, 600, swaps: each(false, true), swaps_device: each(false, true))
  cluster.run(150, Side.all, _ => true)
  expect cluster.entries_of(:a) == cluster.desk.entries
  expect cluster.a.disk.log == cluster.committed and cluster.b.disk.log == cluster.committed
  expect latest_members(cluster.committed) == [:a, :b]
  expect cluster.device.cells.all(cell => cell is :open(_))
}

test "after any order of events, a member can carry on with just the device" (seed: Int) {
  side = each(Side.all)
  var cluster = abused_cluster(seed, 300, swaps: each(false, true), swaps_device: each(false, true))
  cluster.run(200, [side], _ => true)

  // It has to wait if it was voted out, or was let back in but never told.
  if latest_members(cluster.committed).has(side)
      and cluster.server(side).disk.membership().has(side)
      and not cluster.server(side).disk.is_copying() {
    expect latest_members(cluster.committed) == [side]
    expect cluster.entries_of(side) == cluster.desk.entries
  }
}

test "the adversary gets far enough to matter" {
  memberships = abused_cluster(1, 3000).memberships()
  expect [Membership.alone(:a), :alone(:b), :both(:a), :both(:b)].all(each => memberships.has(each))
}

test "the adversary often gets as far as replacing both servers" {
  clusters = List.filled_by(10, seed => abused_cluster(seed, 3000, swaps: true))
  expect clusters.count(each => each.a.disk.generation > 0 and each.b.disk.generation > 0) >= 5
}
