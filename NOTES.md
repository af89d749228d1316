# Notes

## Open questions about the spec
- **What is "responsive"?** A server can't tell a dead peer from a silent one. So a peer is
  responsive if it was heard from in the last 20 ticks. A cut link, heavy loss or a delay of 20 or
  more can wake the device while both servers run, and an entry that's already on its way may arrive
  after the peer is back.
- **Who are "the remaining servers"?** Taken strictly: every server in the committed membership. A
  silent server counts until it has been voted out.
- **What is it to "lead"?** To put new decisions in the log. A server that was removed while it was
  away doesn't know that yet, so it may still ask for votes. Nothing new can come of it.
- **What is "the whole committed log" for a server that rejoins?** Every slot before the one that
  lets it back in. It acts as a member once it has that slot too. If the other server dies before
  telling it, the log waits for that server, which may have gone on alone.
- **How is storage measured?** In votes, entries and bytes of entry text, each at its own peak. The
  device keeps whole entries, not hashes, so that either server can recover them from it. The
  spec gives no limit on an entry's length, so there's none on the device's bytes. Should there be?
- **Should either server be able to empty the device?** Only the one that woke it tells it what to
  forget. If that server's link to it stays cut, the device keeps its vote though both servers have
  the entry, and `settle` gives up. The other server could tell it, but only by sending it messages
  when it may never have been woken.
- **Should `settle` wait longer when there's loss?** It allows for delay alone. From a loss of about
  80% it can give up with entries waiting, though a long `wait` would commit them.
- **Is a delay of 10,000 ticks enough?** A longer one is refused. The spec gives no limit, but a
  run's time and memory grow with the delay. Ten times as much can take 40 seconds or 1 GB.

## Rules that must always hold
1. The servers never disagree about the log, and what's committed is never changed or lost.
2. Each entry is logged once, in the order that it was written.
3. The device is sent no entries while both servers are responsive.
4. The device forgets a vote only after the remaining servers have saved the outcome.
5. A removed server can't rejoin or lead until it holds the whole committed log.
6. The device's storage stays tiny: two votes and four entries at most, however long the log or the
   outage.
7. The log keeps going when one machine fails, if both servers know that they're members. It
   recovers fully when all of them are back.

## Other rules
- A leads at first. The lead changes only when the leader is voted out, and isn't handed back.
- A server that's alone needs nobody, not even the device. If it fails, the log waits for it.
  It lets its peer back in only if it has heard from it in the last 20 ticks, and since it started.
- Once a removal has been proposed, it may be committed even though the server is back. That server
  then rejoins at once.
- After a failure is over, the device may still be told what it can forget, when the slot that it was
  last asked about is decided. That message carries no entry.
- While a removed server is heard from but still behind, the leader commits at most one batch every
  16 ticks, so that it can catch up.
- An entry counts as committed once a quorum has voted for it, even if no server knows that yet.
- The desk never crashes and its links can't be cut, but its messages can be lost, repeated or late.
- A cut link or a stopped machine drops the messages that arrive meanwhile. Restarting a machine
  that's running is a quick power cycle. Crashing a stopped one changes nothing.
- `settle` also waits for a change of membership that's under way, and for the two members to hear
  each other. Waiting longer then changes neither the log nor the device's votes, unless there's
  loss or a delay of 20 or more.
- `settle` gives up when no entry has got any further for 1,000 ticks plus 20 times the delay, and
  the timeline says so. That isn't an error.
- `--seed` on `random` chooses the script, and on `run` it chooses the network's luck.
- Machines' names can be in either case, and `%` is optional. An entry is trimmed and can't be empty,
  and the report shows its control characters as U+FFFD.
