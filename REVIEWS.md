# Reviews

## 2027-01-07, at 89d3d8c: one bug
A second look, at what the review below didn't try. Scripts here have `;` between their steps. Give
each step a line of its own.

### The bug: a younger server's order overtakes an older one
- **Input:** `crash device; replace A; replace device; replace B`, given to `run`.
- **The right answer:** A is replaced first, and then B, so the run ends with `A and B, led by A`. Once
  the new device is in, either server could be stopped, and A's order is the older. NOTES.md says
  "Whenever orders go ahead, the older goes first, whichever machines they're for", and the ticket for
  servers (a8cfc8e) says "If both servers could be stopped, the older order goes first."
- **What it did:** at tick 1 the timeline has `the device is replaced`, and then
  `B is stopped to be replaced`. A isn't stopped until tick 40. The memberships have `A alone` before
  `B alone`, and the run ends `led by B`. So the rehearsal takes the servers down in the wrong order,
  and ends with the wrong leader. No entry is lost.

It's the same with A and B exchanged, and with `wait 100` after the older order. It also happens once
the older order has begun: `replace A; wait 5; crash device; replace device; replace B` starts A again
and then stops B. The order is right if the device's order is the first or the last of the three, or
if the device is running.

### What I tried
- Every arrangement of the three orders, with the device running and stopped.
- "Report exactly as before": 40,000 random scripts, each against the build from before one of the last
  two tickets. 75 differ, and each first differs where a voted-out server is started again, as the
  ticket asks.
- 40,000 random scripts in which one machine or link is left broken for good. The log kept going,
  unless a lone server had died, or the survivor didn't know that it was a member (the third question
  of the review below).
- 40,000 timelines, replayed by a separate checker. The peak and present storage were exact, the roles
  and `up` or `down` matched the events, and no stop or swap came when it shouldn't.
- 2,000 scripts from `random`. All recovered, and without their orders they're just as they were.
- Losses from 30% to 80%, and lowering the delay while messages are on their way.
- Sizes: a million entries take 2 s, and 10,000 server swaps in one run take 10 s. Copying 10,000
  entries of 1 KB to a new server at `delay 10000` takes 2 s and 1.4 GB, against 62 MB at `delay 3`.

### For the owner to decide
These follow NOTES.md or a ticket, so they aren't counted as bugs.

1. **Should `settle` wait for messages that were sent before the delay was lowered?**
   `delay 2000; wait 2000; delay 3; replace B; log pump` has every failure mended, yet it gives up after
   1,060 ticks, with B stopped, `B: waiting` and `pump` unlogged. Both finish if you add `wait 2000`,
   or if you leave out `delay 3`, so mending the network makes the report worse. The limit is the one
   in NOTES.md, but the report looks like a breach of rule 9, and `--brief` doesn't say that `settle`
   gave up. It starts at a delay of about 1,100, and a plain `crash B` shows it too.
2. **Should a new server that dies while it's copying be replaceable?**
   `replace B; wait 32; crash B; wait 100; replace B` leaves `B: copying` and A alone, however long you
   wait. The second order is ignored, as the ticket says, and the first can finish only if the dead
   machine is restarted. So a spare that fails on its first day can't be swapped for another.

## 2027-01-07, at c00bca5: no bug found
Scripts here have `;` between their steps. Give each step a line of its own.

### What I tried
- The given cases. All match, except the old refusal of `replace device`, which the ticket changes.
- 40,000 random scripts of crashes, cuts, loss, repeats, delays up to 300 and orders for all three
  machines. Each was then mended, with the device either restarted or replaced. Every entry was logged
  once and in order, every order finished, the device was empty, and a server could be voted out.
  Without loss or long delays, waiting after a `settle` that hadn't given up changed nothing.
- 12,600 runs in which the device or its link fails at each tick of a server's order, and 20,000 in
  which the device is swapped again and again while a server is being voted out.
- Both servers competing for the device across a cut link, with delays up to 3,000, and rejoining
  while 20,000 entries are being logged.
- Odd text: an empty script, a byte order mark, CR LF, control characters, bad UTF-8, entries that look
  like steps, repeated entries, and numbers past their limits. Also bad options, a folder, a link, the
  program piped into itself, a closed pipe and a full disk.
- Sizes: a 100 MB entry takes 5 s and 1.2 GB, and 200,000 device swaps take 0.2 s. `wait 10000000`
  takes 2 s, so the longest `wait` would take about 14 minutes. I didn't run that one.

### For the owner to decide
These follow NOTES.md, so they aren't counted as bugs. The first matters most.

1. **Should a dead device's vote hold up its own replacement?** This is the notes' open question.
   `crash B; log pump; wait 30; crash device; replace device; log valve` leaves `device: waiting` and
   `valve` unlogged, however long you wait. Adding `replace B` doesn't help. A is running and has the
   whole log, and there's a spare on the shelf, but only restarting a dead machine ends the stall.
   It happens with `wait 28` to `wait 33`. The ticket says "even if the old one was stopped" and "as
   early as it can", while the spec keeps a vote until the remaining servers have saved it. Going ahead
   would leave `pump` on A's disk alone, as it would be once B was voted out anyway.
2. **May a new device be set up from servers that are stopped or cut off?**
   `crash A; crash B; cut A device; cut B device; replace device` gives `device: done`, and the new
   device has been told what's on both servers' disks. The safety proof depends on that. On a real
   platform a dead server's disk may be unreadable, and the report never says that it was read, so
   the rehearsal can pass a swap that couldn't be done that way.
3. **Should the report show that a member doesn't know it's one?**
   `crash B; settle; restart B; wait 8; cut A B; crash A; log pump` leaves `pump` waiting, though the
   report has `B: up, follower` and a running device. B never got the slot that let it in, so waiting
   for A is the safe thing. But the only sign of that is `holds 1 of 2 slots`, and a follower that's a
   slot behind can normally take over.
