import ./protocol { Batch, Proposal }

fn decree(entry: Str) -> Decree {
  Decree { batch: Batch { after: 0, entries: [entry] }, membership: :both(:a) }
}

fn accept(slot: Size, ballot: Ballot, entry: Str) -> Note {
  :accept(slot, Proposal { ballot, decree: decree(entry) })
}

test "a promise shuts out lower ballots, in its own slot only" {
  var device = Device.new()
  expect device.receive(0, :prepare(0, 2)) == :promise(0, 2, none)
  expect device.receive(0, :prepare(0, 2)) == :promise(0, 2, none)
  expect device.receive(0, :prepare(0, 1)) == :outbid(0, 2)
  expect device.receive(0, accept(0, 1, "late")) == :outbid(0, 2)
  expect device.vote(0) is none
  expect device.receive(0, accept(1, 1, "next")) == :outcome(1, [decree("next")])
}

test "a vote is final, and is told to whoever asks" {
  var device = Device.new()
  outcome: Note = :outcome(0, [decree("pump")])
  expect device.receive(0, accept(0, 0, "pump")) == outcome
  expect device.receive(0, :prepare(0, 9)) == outcome
  expect device.receive(0, accept(0, 9, "valve")) == outcome
}

test "only the released slots are forgotten, and they're never voted in again" {
  var device = Device.new()
  _ = device.receive(7, accept(7, 0, "pump"))
  _ = device.receive(7, accept(8, 0, "valve"))
  expect device.receive(8, :status) == :status
  expect device.vote(7) is none and device.vote(8) == decree("valve")

  expect device.receive(0, accept(7, 5, "stale")) == :status
  expect device.receive(0, :prepare(7, 5)) == :status
  expect device.forgotten == 8

  _ = device.receive(20, :status)
  expect device.cells == [blank, blank]
}

test "a slot that there's no room for gets no vote" {
  var device = Device.new()
  expect device.receive(0, accept(capacity, 0, "pump")) == :status
  expect device == Device.new()
}
