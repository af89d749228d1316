# Notes

## Open questions about the spec
None.

## Rules that must always hold
1. The servers never disagree about the log, and what's committed is never changed or lost, whenever
   a replacement is ordered, and however many spares fail. An entry counts as committed once a quorum
   has voted for it, even if no server knows that yet.
2. Each entry is logged once, in the order that it was written.
3. The device is sent no entries while both servers are responsive. A peer is responsive if it was
   heard from in the last 20 ticks. So a cut link, heavy loss or a delay of 20 or more can wake the
   device while both servers run, and an entry that's already on its way may arrive after the peer is
   back.
4. The device forgets a vote, or is destroyed with it, only after the remaining servers have saved
   the outcome, even if it has stopped and the log waits for good. The remaining servers are the
   committed membership, so a silent server counts until it has been voted out. The device's order
   waits for nothing else, whichever machines are running and whichever links are cut.
5. A removed server can't rejoin or lead until it holds the whole committed log, which is every slot
   before the one that lets it in. To lead is to put new decisions in the log. A server that doesn't
   know of its removal may still ask for votes, but nothing new can come of it.
6. The device's storage stays tiny: two votes and four entries at most, however long the log or the
   outage. It keeps whole entries, of any length, so that either server can recover them from it.
7. The log keeps going when one machine fails, if both servers know that they're members. A new device
   helps to vote out a failed server just as the first one does.
8. A new machine is let in only once it holds the whole committed log itself, whatever the old one
   held or said. Until it holds the slot that lets it in, it casts no vote, asks for none and decides
   nothing. Slots from before its swap never make it a member, or the only member.
9. Once every failure is mended, the cluster recovers fully: every entry is committed, the device is
   empty, and every order that hasn't failed is done, the device's too.
10. Orders go ahead oldest first, whichever machines they're for. An order never stops its server at a
    moment when an older order could stop its own, whatever orders lie between them. So if the device's
    swap lets both servers be stopped, the older of their orders takes the younger's turn.

## Other rules

### Members
- A leads at first. The lead changes only when the leader is voted out, and isn't handed back.
- A server that's alone needs nobody, not even the device. If it fails, the log waits for it. It lets
  its peer back in only if it has heard from it in the last 20 ticks, and since it started.
- If the other server dies before telling a `joining` server that it's in, the log waits for that
  other server, which may have gone on alone.
- Once a removal has been proposed, it may be committed even though the server is back. That server
  then rejoins at once.
- While a removed server is heard from but still behind, the leader commits at most one batch every
  16 ticks, so that it can catch up.

### Emptying the device
- Only the server that woke the device has to empty it. If that server's link to it stays cut, the
  device keeps its vote though both servers have the entry, and `settle` gives up. Replacing the
  device gets rid of that vote.
- After a failure is over, the device may still be told what it can forget, when the slot that it was
  last asked about is decided. That message carries no entry.

### Scripts
- Machines' names can be in either case, and `%` is optional. An entry is trimmed and can't be empty,
  and the report shows its control characters as U+FFFD.
- The desk never crashes and its links can't be cut, but its messages can be lost, repeated or late.
- A cut link or a stopped machine drops the messages that arrive meanwhile.
- Restarting a machine that's running is a quick power cycle. Crashing a stopped one changes nothing,
  except that an order that had stopped it won't start it again.
- `random --replacements` adds its steps to the script that the same seed gives without it.

### Settling
- `settle` also waits for a change of membership that's under way, and for the two members to hear
  each other. Waiting longer then changes neither the log nor the device's votes, unless there's
  loss or a delay of 20 or more.
- It gives up when no entry has got any further for 1,000 ticks plus 20 times the delay, and the
  timeline says so. That isn't an error. It waits no longer under loss, so from a loss of about 80% it
  can give up with entries waiting, though a long `wait` would commit them.
- Each slot that a new machine copies counts as getting further, even if it has no entry. The swap of
  a server or the device doesn't.
- That time doesn't start until every message that was sent under a longer delay than the present one
  has arrived. That includes a repeated message's second copy, and one that's dropped when it gets to
  a stopped machine or a cut link.

### Orders
- In each tick, orders go ahead both before and after its messages arrive, and then the servers act.
- For an order, a server is a member or is voted out by what's committed, whether or not it knows.
- An order stops a running member only if the other server is a running member with the whole
  committed log, the device is running, and the other server's link to the device isn't cut. The link
  between the servers doesn't matter, and nor does loss.
- When an order starts a voted-out server again, it does so even if the device's answer is still on
  its way to the other server. It doesn't stop that server a second time.
- A `restart` of a server that an order has stopped starts it, and the order stops it again when the
  log can spare it. A power cycle of another machine, or the swap of a running device, takes no time,
  so it starts no server again.
- A server's swap is done on the spot, whatever links are cut. The new machine is told only which
  machine it is, which its peer is, and how long the log was.
- An order is done once its new machine holds its slot, even if that has been voted out again by then.
- A new device gets nothing from the old one. It never votes in a slot that every remaining server had
  saved at the swap, or in a later slot for a lower ballot than a server had promised there.
- The servers aren't told of the device's swap. What was sent to the old device may reach the new one,
  and what the old one said still counts.
- The timeline shows an order even if it's ignored. It shows no `forgets` line for a vote that's
  destroyed with the old device.
