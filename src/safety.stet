// Why the moves in moves.stet are safe: what's true of the whole cluster between any two of them.
// None of this is in the built program.
import ./device { Device }
import ./moves { device_is_open, device_promise, device_vote, entry_count, voters }
import ./protocol { Batch, Decree, Message, Note, Proposal, Side }
import ./server { Disk, Input }

part proofs/safety

// A proposal that has been made.
pub data Bid { slot: Size, by: Side, proposal: Proposal }

// How a slot was committed: by the first vote for this bid, from the device or else the other
// server.
pub data Win { bid: Bid, by_device: Bool }

// What the proof remembers. A slot that a server decided alone has no win.
pub spec data History { bids: List<Bid>, wins: List<Win?> }

pub spec data World {
  a: Disk,
  b: Disk,
  device: Device,
  committed: List<Decree>,
  written: List<Text>,  // the desk's entries
  history: History,
}

pub spec fn World.disk(self, side: Side) -> Disk {
  if side is :a { @a } else { @b }
}

spec fn World.saved(self, side: Side) -> Int { @disk(side).log.size }

// The server will never vote in a slot below this one. A new machine takes no part in the slots
// that were committed before it came, so it can't break a promise that the old one made.
spec fn World.passed(self, side: Side) -> Int {
  max(@saved(side), @disk(side).copying_since else 0)
}

spec fn World.is_member(self, side: Side) -> Bool { voters(@committed, @committed.size).has(side) }

spec fn World.win(self, slot: Int) -> Win? {
  if 0 <= slot < @history.wins.size { @history.wins[slot] } else { none }
}

// A voter backs a ballot if it could still vote for it, or cast the winning vote for it or a lower
// one. Once it stops backing a ballot, it never does again.
spec fn World.server_backs(self, side: Side, slot: Int, ballot: Int) -> Bool {
  if voters(@committed, slot) is :alone(_) { return false }
  if @passed(side) < slot { return true }
  if @passed(side) == slot { return @disk(side).promised <= ballot }
  some(win) = @win(slot) else return false
  not win.by_device and win.bid.by != side and win.bid.proposal.ballot <= ballot
}

spec fn World.device_backs(self, slot: Int, ballot: Int) -> Bool {
  if voters(@committed, slot) is :alone(_) { return false }
  device_is_open(@device, slot, ballot)
    or (@win(slot) is some(win) and win.by_device and win.bid.proposal.ballot <= ballot)
}

spec fn World.is_viable(self, bid: Bid) -> Bool {
  @server_backs(bid.by.other(), bid.slot, bid.proposal.ballot)
    or @device_backs(bid.slot, bid.proposal.ballot)
}

pub spec fn World.is_sound(self) -> Bool {
  @history.wins.size == @committed.size
    and @server_is_sound(:a)
    and @server_is_sound(:b)
    and @device_is_sound()
    and (every bid in @history.bids { @bid_is_sound(bid) })
    and (every slot in 0..@committed.size { @slot_is_sound(slot) })
    and @bids_agree()
}

// The heart of Paxos: while a bid can still win, every higher bid is for the same decree.
spec fn World.bids_agree(self) -> Bool {
  every low in @history.bids {
    every high in @history.bids {
      if low.slot == high.slot and low.proposal.ballot <= high.proposal.ballot and @is_viable(low) {
        low.proposal.decree == high.proposal.decree
      }
    }
  }
}

spec fn World.server_is_sound(self, side: Side) -> Bool {
  disk = @disk(side)
  disk.log.is_prefix_of(@committed)
    and disk.peer_saved <= @saved(side.other())
    and disk.peer_generation == @disk(side.other()).generation
    and (if disk.copying_since is some(first) { @newcomer_is_sound(side, first) })
    and (not @is_member(side) or disk.log.size >= @committed.size - 1)
    and if disk.proposal is some(proposal) {
      proposal.ballot <= disk.promised
        and @history.bids.has(Bid { slot: disk.log.size, by: side, proposal })
    }
}

// A new machine came while the other server was alone, and that server has all that it lacks.
spec fn World.newcomer_is_sound(self, side: Side, first: Int) -> Bool {
  @disk(side.other()).copying_since is none
    and first <= @saved(side.other())
    and voters(@committed, first) == :alone(side.other())
    and (not @is_member(side) or first <= @saved(side))
    and @disk(side).proposal is none
}

spec fn World.device_is_sound(self) -> Bool {
  @is_released(@device.forgotten)
    and @vote_is_committed(@device.forgotten)
    and @vote_is_committed(@device.forgotten + 1)
    and @promise_is_shared(@device.forgotten)
    and @promise_is_shared(@device.forgotten + 1)
}

// The device promises only what a server has promised first, so a new one can be told as much
// without asking the old one.
spec fn World.promise_is_shared(self, slot: Int) -> Bool {
  ballot = device_promise(@device, slot)
  ballot == 0 or not @server_backs(:a, slot, ballot - 1) or not @server_backs(:b, slot, ballot - 1)
}

spec fn World.vote_is_committed(self, slot: Int) -> Bool {
  if device_vote(@device, slot) is some(decree) {
    0 <= slot < @committed.size and @committed[slot] == decree
  }
}

// Every member has saved this many slots.
spec fn World.is_released(self, count: Int) -> Bool {
  (not @is_member(:a) or count <= @saved(:a)) and (not @is_member(:b) or count <= @saved(:b))
}

spec fn World.bid_is_sound(self, bid: Bid) -> Bool {
  ballot = bid.proposal.ballot
  peer = bid.by.other()
  membership = voters(@committed, bid.slot)
  has_quorum =
    not @server_backs(peer, bid.slot, ballot - 1) or not @device_backs(bid.slot, ballot - 1)
  is_remembered = @disk(bid.by).proposal is some(latest) and latest.ballot >= ballot

  membership is :both(_)
    and (if ballot == 0 { membership == :both(bid.by) } else { bid.by.owns(ballot) and has_quorum })
    and not @server_backs(bid.by, bid.slot, ballot - 1)
    and (@passed(bid.by) > bid.slot or is_remembered)
    and (not bid.proposal.decree.membership.has(peer) or @passed(peer) >= bid.slot)
    and @comes_next(bid.slot, bid.proposal.decree.batch)
}

// The batch has the desk's entries that follow those in the slots before this one.
spec fn World.comes_next(self, slot: Int, batch: Batch) -> Bool {
  batch.after == entry_count(@committed, slot) and @was_written(batch)
}

pub spec fn World.was_written(self, offer: Batch?) -> Bool {
  some(batch) = offer else return true
  end = batch.after + batch.entries.size
  end <= @written.size and batch.entries == @written[batch.after..end]
}

spec fn World.slot_is_sound(self, slot: Int) -> Bool {
  if not (0 <= slot < @committed.size and @comes_next(slot, @committed[slot].batch)) {
    return false
  }

  if voters(@committed, slot) is :alone(side) { return @passed(side) > slot and @win(slot) is none }
  some(Win { bid, by_device }) = @win(slot) else return false
  @history.bids.has(bid)
    and bid.slot == slot
    and bid.proposal.decree == @committed[slot]
    and if by_device {
      slot < @device.forgotten or device_vote(@device, slot) is not none
    } else {
      @passed(bid.by.other()) > slot
    }
}

// What the message says is true, and will stay so, however late it arrives.
pub spec fn World.bears_out(self, message: Message) -> Bool {
  match message {
    :to_peer(to, generation, saved, note) => {
      current = @disk(to.other()).generation
      (generation < current or (generation == current and saved <= @saved(to.other())))
        and @server_said(to.other(), note)
    }
    :to_device(from, released, note) => @is_released(released) and @server_said(from, note)
    :from_device(_, _, note) => @device_said(note)
    :submit(_, batch) => @was_written(batch)
    :receipt(_, count) => count <= entry_count(@committed, @committed.size)
  }
}

spec fn World.server_said(self, side: Side, note: Note) -> Bool {
  match note {
    :promise(slot, ballot, earlier) => {
      not @server_backs(side, slot, ballot - 1)
        and (if earlier is some(proposal) { @history.bids.has(Bid { slot, by: side, proposal }) })
        and every bid in @history.bids {
          if bid.slot == slot and bid.by == side and bid.proposal.ballot < ballot {
            earlier is some(proposal) and bid.proposal.ballot <= proposal.ballot
          }
        }
    }
    :prepare(slot, ballot) => not @server_backs(side, slot, ballot - 1)
    :accept(slot, proposal) => @history.bids.has(Bid { slot, by: side, proposal })
    :outcome(slot, decrees) => moves.is_excerpt(@committed, slot, decrees)
    :status | :outbid(_, _) => true
  }
}

pub spec fn World.device_said(self, note: Note) -> Bool {
  match note {
    :promise(slot, ballot, earlier) => earlier is none and not @device_backs(slot, ballot - 1)
    :outcome(slot, decrees) => moves.is_excerpt(@committed, slot, decrees)
    :status | :outbid(_, _) => true
    :prepare(_, _) | :accept(_, _) => false
  }
}

pub spec fn World.may_give(self, side: Side, input: Input) -> Bool {
  if input is :message(message) {
    message.ends().1 == :machine(:server(side)) and @bears_out(message)
  }
}

// The world after a server has heard a note, and been left with this disk.
pub spec fn World.after_server(self, side: Side, disk: Disk, note: Note) -> World {
  var next = if side is :a { World { ..self, a: disk } } else { World { ..self, b: disk } }
  if disk.proposal is some(proposal) {
    next.history.bids = @history.bids + [Bid { slot: disk.log.size, by: side, proposal }]
  }

  if disk.log.size > @committed.size {
    next.committed = @committed + [disk.log[@committed.size]]
    next.history.wins = @history.wins + [@win_by(side.other(), note, false)]
  }

  next
}

// The world after this server's machine has been swapped for a blank one.
pub spec fn World.after_swap(self, side: Side, blank: Disk, other: Disk) -> World {
  if side is :a {
    World { ..self, a: blank, b: other }
  } else {
    World { ..self, a: other, b: blank }
  }
}

// This device has no votes, starts where the slowest member's log ends, and has promised all that a
// server has. The old one holds no vote from there on.
pub spec fn World.may_swap_in(self, device: Device) -> Bool {
  first = device.forgotten
  @is_released(first)
    and not @is_released(first + 1)
    and device_vote(@device, first) is none
    and @keeps_promises(device, first)
    and @keeps_promises(device, first + 1)
}

spec fn World.keeps_promises(self, device: Device, slot: Int) -> Bool {
  of_a = if @saved(:a) == slot { @a.promised } else { 0 }
  of_b = if @saved(:b) == slot { @b.promised } else { 0 }
  device_vote(device, slot) is none and device_promise(device, slot) == max(of_a, of_b)
}

pub spec fn World.after_device(self, from: Side, device: Device, note: Note) -> World {
  var next = World { ..self, device }
  if device_vote(device, @committed.size) is some(decree) {
    next.committed = @committed + [decree]
    next.history.wins = @history.wins + [@win_by(from, note, true)]
  }

  next
}

spec fn World.win_by(self, by: Side, note: Note, by_device: Bool) -> Win? {
  if voters(@committed, @committed.size) is :alone(_) { return none }
  :accept(slot, proposal) = note else return none
  Win { bid: Bid { slot, by, proposal }, by_device }
}

// What every move has in common, which is enough to keep old messages true.
pub spec fn World.leads_to(self, next: World) -> Bool {
  @committed.is_prefix_of(next.committed)
    and next.committed.size <= @committed.size + 1
    and @written.is_prefix_of(next.written)
    and @server_leads_to(next, :a)
    and @server_leads_to(next, :b)
    and (every bid in @history.bids { next.history.bids.has(bid) })
    and (every bid in next.history.bids {
      @history.bids.has(bid) or @server_backs(bid.by, bid.slot, bid.proposal.ballot)
    })
    and every slot: Int {
      every ballot: Int {
        @device_backs(slot, ballot) or not next.device_backs(slot, ballot)
      }
    }
}

spec fn World.server_leads_to(self, next: World, side: Side) -> Bool {
  (was, now) = (@disk(side).generation, next.disk(side).generation)
  is_swapped = was < now and not next.is_member(side) and next.committed == @committed
  (is_swapped or (was == now and @saved(side) <= next.saved(side))) and every slot: Int {
    every ballot: Int {
      @server_backs(side, slot, ballot) or not next.server_backs(side, slot, ballot)
    }
  }
}

pub spec fn entries_in(log: [Decree]) -> [Text] { log.flat_map(decree => decree.batch.entries) }
