# Notes

## Open questions about the spec
None.

## Rules that must always hold
1. The servers never disagree about the log, and what's committed is never changed or lost, whenever
   a replacement is ordered, and however many spares fail.
2. Each entry is logged once, in the order that it was written.
3. The device is sent no entries while both servers are responsive.
4. The device forgets a vote, or is destroyed with it, only after the remaining servers have saved
   the outcome. That's so even if it has stopped, and the log waits for good.
5. A removed server can't rejoin or lead until it holds the whole committed log.
6. The device's storage stays tiny: two votes and four entries at most, however long the log or the
   outage.
7. The log keeps going when one machine fails, if both servers know that they're members. It
   recovers fully when all of them are back.
8. A new machine is let in only once it holds the whole committed log itself, whatever the old one
   held or said. Until it holds the slot that lets it in, it casts no vote, asks for none and decides
   nothing.
9. Once every failure is mended, every order that hasn't failed is done, the device's too, every entry
   is committed and the device is empty.
10. A new device can help to vote out a failed server, as the old one could.
11. An order never stops its server at a moment when an older order could stop its own, whatever
    orders lie between them.

## Other rules
- A peer is "responsive" if it was heard from in the last 20 ticks. So a cut link, heavy loss or a
  delay of 20 or more can wake the device while both servers run, and an entry that's already on its
  way may arrive after the peer is back.
- "The remaining servers" are every server in the committed membership. A silent server counts until
  it has been voted out.
- To "lead" is to put new decisions in the log. A server that was removed while it was away doesn't
  know that yet, so it may still ask for votes. Nothing new can come of it.
- For a server that rejoins, "the whole committed log" is every slot before the one that lets it in.
  It acts as a member once it has that slot too. If the other server dies before telling it, the log
  waits for that server, which may have gone on alone.
- Storage is measured in votes, entries and bytes of entry text, each at its own peak. The device
  keeps whole entries, so that either server can recover them from it. An entry's length has no
  fixed limit: the peak says what room the device needs.
- Only the server that woke the device has to empty it. If that server's link to it stays cut, the
  device keeps its vote though both servers have the entry, and `settle` gives up. Replacing the
  device gets rid of that vote.
- A leads at first. The lead changes only when the leader is voted out, and isn't handed back.
- A server that's alone needs nobody, not even the device. If it fails, the log waits for it.
  It lets its peer back in only if it has heard from it in the last 20 ticks, and since it started.
- Once a removal has been proposed, it may be committed even though the server is back. That server
  then rejoins at once.
- After a failure is over, the device may still be told what it can forget, when the slot that it was
  last asked about is decided. That message carries no entry.
- While a removed server is heard from but still behind, the leader commits at most one batch every
  16 ticks, so that it can catch up.
- An entry counts as committed once a quorum has voted for it, even if no server knows that yet.
- The desk never crashes and its links can't be cut, but its messages can be lost, repeated or late.
- A cut link or a stopped machine drops the messages that arrive meanwhile. Restarting a machine
  that's running is a quick power cycle. Crashing a stopped one changes nothing, except that an order
  that had stopped it won't start it again.
- `settle` also waits for a change of membership that's under way, and for the two members to hear
  each other. Waiting longer then changes neither the log nor the device's votes, unless there's
  loss or a delay of 20 or more.
- `settle` gives up when no entry has got any further for 1,000 ticks plus 20 times the delay, and
  the timeline says so. That isn't an error. It waits no longer under loss, so from a loss of about
  80% it can give up with entries waiting, though a long `wait` would commit them.
- That time doesn't start until every message that was sent under a longer delay than the present one
  has arrived. That includes a repeated message's second copy, and one that's dropped when it gets to
  a stopped machine or a cut link.
- A delay of more than 10,000 ticks is refused.
- `--seed` on `random` chooses the script, and on `run` it chooses the network's luck.
- Machines' names can be in either case, and `%` is optional. An entry is trimmed and can't be empty,
  and the report shows its control characters as U+FFFD.

### Replacing a server
- In each tick, orders go ahead both before and after its messages arrive, and then the servers act.
- For an order, a server is a member or is voted out by what's committed, whether or not it knows.
- An order stops a running member only if the other server is a running member with the whole
  committed log, the device is running, and the other server's link to the device isn't cut. The link
  between the servers doesn't matter, and nor does loss.
- Once the machine that an order stopped is voted out, it's started again if the other server is
  running but hasn't saved that, and the device is stopped or their link is cut. That's so even if the
  device's answer is still on its way. It isn't stopped a second time.
- A `restart` of a machine that an order has stopped starts it, and the order stops it again when
  the log can spare it. A power cycle of another machine takes no time, so it starts nothing.
- The swap is done on the spot, whatever links are cut. The other server saves that its peer is a new
  machine, and from then on ignores what the old one sent. The new machine is told only which machine
  it is, which its peer is, and how long the log was.
- Slots from before the swap speak of the old machine. They never make the new one a member, or the
  only member.
- An order is done once the new machine holds the slot that lets it in, even if it has been voted out
  again by then.
- A new machine's crash doesn't fail its order. Only the next order for that server does.
- For `settle`, each slot that a new machine copies counts as getting further, even if it has no
  entry. The swap itself doesn't.
- An order that's ignored still shows in the timeline.
- `--replacements` adds its steps to the script that the same seed gives without it.

### Replacing the device
- The order waits for just one thing: every remaining server has saved each slot that the device holds
  a vote in. It doesn't matter which machines are running, or which links are cut.
- The new device gets nothing from the old one. It's told on the spot how many slots every remaining
  server has saved, and the highest ballot that a server has promised in each later slot, from the
  servers' disks, even if they're stopped or cut off. It never votes in those saved slots, or for a
  lower ballot.
- The servers aren't told. What was sent to the old device may reach the new one, and what the old one
  said still counts.
- The timeline shows no `forgets` line for a vote that's destroyed with the old device.
- Whenever orders go ahead, the older goes first, whichever machines they're for. If the swap lets both
  servers be stopped, the older of their orders takes the younger's turn. Swapping a running device
  takes no time, so it starts no server again.
- For `settle`, the swap doesn't count as getting further.
