// These tests play out particular failures by hand, choosing which messages get through.

// Ticks the running servers, and delivers whatever passes, along with the replies.
fn Cluster.run(edit self, ticks: Int, running: [Side], passes: fn(Message) -> Bool) {
  for _ in 0..ticks {
    start = @sent_count
    for side in running {
      @offer_entries(side)
      for duty in Duty.all { @perform(side, duty) }
    }

    var id = start
    while id < @sent_count {
      is_heard = match @wire[id] {
        :to_peer(to, _, _) | :submit(to, _) => running.has(to)
        :receipt(_, _) => true
      }

      if is_heard and passes(@wire[id]) { @deliver(id) }
      @discard(id)
      id += 1
    }
  }
}

fn Cluster.run_both(edit self) { @run(100, Side.all, _ => true) }

fn entries(log: [Decree]) -> List<Text> { log.flat_map(decree => decree.batch.entries) }

fn Cluster.entries_of(self, side: Side) -> List<Text> { entries(@server(side).disk.log) }

test "the two servers commit entries together, in order and in batches" {
  var cluster = Cluster.new()
  written: List<Text> = ["1", "2", "3", "4", "5", "5"]
  for entry in written { cluster.write(entry) }
  cluster.run_both()
  expect cluster.entries_of(:a) == written and cluster.entries_of(:b) == written
  expect cluster.committed.map(decree => decree.batch.entries.size) == [4, 2]
  expect cluster.desk.confirmed == 6
}

test "an entry isn't committed on the leader's vote alone" {
  var cluster = Cluster.new()
  cluster.write("pump")
  cluster.run(10, [:a], _ => true)
  expect cluster.committed.is_empty() and cluster.desk.confirmed == 0

  cluster.restart(:a)
  cluster.run_both()
  expect entries(cluster.committed) == ["pump"]
}

test "an entry whose receipt is lost is logged once" {
  var cluster = Cluster.new()
  cluster.write("pump")
  cluster.run(10, Side.all, message => message is not :receipt(_, _))
  cluster.write("valve")
  cluster.run_both()
  expect entries(cluster.committed) == ["pump", "valve"]
}
