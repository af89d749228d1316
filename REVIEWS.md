# Reviews

## 2027-01-07, at c00bca5: no bug found
Scripts here have `;` between their steps. Give each step a line of its own.

### What I tried
- The given cases. All match, except the old refusal of `replace device`, which the ticket changes.
- 40,000 random scripts of crashes, cuts, loss, repeats, delays up to 300 and orders for all three
  machines. Each was then mended, with the device either restarted or replaced. Every entry was logged
  once and in order, every order finished, the device was empty, and a server could be voted out.
  Without loss or long delays, waiting after a `settle` that hadn't given up changed nothing.
- 12,600 runs in which the device or its link fails at each tick of a server's order, and 20,000 in
  which the device is swapped again and again while a server is being voted out.
- Both servers competing for the device across a cut link, with delays up to 3,000, and rejoining
  while 20,000 entries are being logged.
- Odd text: an empty script, a byte order mark, CR LF, control characters, bad UTF-8, entries that look
  like steps, repeated entries, and numbers past their limits. Also bad options, a folder, a link, the
  program piped into itself, a closed pipe and a full disk.
- Sizes: a 100 MB entry takes 5 s and 1.2 GB, and 200,000 device swaps take 0.2 s. `wait 10000000`
  takes 2 s, so the longest `wait` would take about 14 minutes. I didn't run that one.

### For the owner to decide
These follow NOTES.md, so they aren't counted as bugs. The first matters most.

1. **Should a dead device's vote hold up its own replacement?** This is the notes' open question.
   `crash B; log pump; wait 30; crash device; replace device; log valve` leaves `device: waiting` and
   `valve` unlogged, however long you wait. Adding `replace B` doesn't help. A is running and has the
   whole log, and there's a spare on the shelf, but only restarting a dead machine ends the stall.
   It happens with `wait 28` to `wait 33`. The ticket says "even if the old one was stopped" and "as
   early as it can", while the spec keeps a vote until the remaining servers have saved it. Going ahead
   would leave `pump` on A's disk alone, as it would be once B was voted out anyway.
2. **May a new device be set up from servers that are stopped or cut off?**
   `crash A; crash B; cut A device; cut B device; replace device` gives `device: done`, and the new
   device has been told what's on both servers' disks. The safety proof depends on that. On a real
   platform a dead server's disk may be unreadable, and the report never says that it was read, so
   the rehearsal can pass a swap that couldn't be done that way.
3. **Should the report show that a member doesn't know it's one?**
   `crash B; settle; restart B; wait 8; cut A B; crash A; log pump` leaves `pump` waiting, though the
   report has `B: up, follower` and a running device. B never got the slot that let it in, so waiting
   for A is the safe thing. But the only sign of that is `holds 1 of 2 slots`, and a follower that's a
   slot behind can normally take over.
