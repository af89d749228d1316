# Two Servers and a Spare

Two servers, A and B, keep a platform's maintenance log under Cheap Paxos. They commit entries
together while a tiny device sits idle. When one server fails, the device helps the other to settle
the unfinished entries and commit a smaller membership, and then forgets them. `spare` simulates
failures, returns and replacements, and reports the log, the memberships and the device's peak
storage.

    stet build -o tmp/spare
    tmp/spare run examples/outage.txt
    tmp/spare random --seed 3 --failures 20 | tmp/spare run
    tmp/spare random --replacements 3 | tmp/spare run --brief

The first run prints [this report](examples/outage.out), which begins:

    Timeline: 193 ticks
        8  > crash B
       28  A finds B unresponsive
       38  the device votes in slot 1, for entries 2 to 3
       43  the device votes in slot 2, for A alone
       43  slot 2 removes B
       48  the device forgets slot 1
       48  the device forgets slot 2

The Servers section shows each server as `leader`, `follower`, `joining` or `removed`. A member is
`joining` until it holds the slot that last let it in, whether it's up or down, and can't take over
until then.

`run --brief` leaves out the timeline and the device, so that runs can be compared.

The same script and `--seed` give the same run. The exit code is 1 for a mistake in the script, 2 for
a bad option or a file that can't be read, 3 if output was lost, and 141 if its reader stopped early,
as `head` does.

## Scripts
A script has one step on each line. A line that begins with `#` is a comment. The machines are `A`,
`B` and `device`. Time passes only in `wait` and `settle`, and every script ends with a `settle`.

| Step | What it does |
|-|-|
| `log TEXT` | Writes an entry at the operators' desk, which offers it until it's committed |
| `crash A`, `restart A` | Stops or starts a machine. It keeps only what's on its disk |
| `replace A`, `replace device` | Orders a machine to be swapped for a new one, with no log and no votes |
| `cut A B`, `heal A B` | Breaks or mends the link between two machines |
| `loss 30%`, `duplicates 10%` | Sets how many messages are lost, or arrive twice. Both start at 0 |
| `delay 10` | Sets the most ticks that a message takes, from 1 to 10000. It starts at 3 |
| `wait 100` | Lets that many ticks pass |
| `settle` | Waits until there's nothing left to do, or gives up if nothing moves and no message from an earlier, longer delay is on its way |

## Replacing a server
An order goes ahead as time passes, in three stages.

1. **Stop.** A running member is stopped once the log can spare it. If the other server and the
   device can then no longer vote it out, it's started again, unless the script has crashed it. The
   same goes if it's voted out, but the other is running, hasn't saved that and can't reach the device.
   When both servers could be stopped, the older order goes first.
2. **Swap.** Once the other server is running and has saved that it's the only member, the old disk
   is destroyed and a new machine starts. Cut links stay cut, and old messages may still arrive.
3. **Copy.** The new machine copies the log and rejoins. The order is done when it holds the slot that
   lets it in.

`crash` and `restart` act on whichever machine is there, and cancel no order. `settle` waits for
orders too. The report's Replacements section shows each order as `waiting`, `copying`, `done` or
`failed`.

Another order for the same server is ignored until the first is done, unless the first is `copying` and
the script has crashed the new machine and not restarted it. Then the first has `failed`, whatever that
machine does later, and `settle` doesn't wait for it. The new order is like any other.

## Replacing the device
`replace device` is an order too. Nobody is voted out and nothing is copied, so it goes straight from
`waiting` to `done`, with no slot and no message. The new device runs, even if the old one was stopped.

The swap is in the next tick, unless the device holds a vote that a member hasn't saved. Then it waits
until that server has saved the slot or is voted out, even if the device has stopped.

The report's counts and peaks cover all of the run's devices, and the rest is about the present one.

## How it works
The log is a row of slots. Each holds up to four entries or a change of membership, and is decided by
its own run of Paxos, one slot at a time. With both servers in, any two of the three machines are a
quorum, and a server asks the device only when its peer is silent. A server that's alone is its own
quorum. No member is ever more than a slot behind, so the device needs room for just two.

At a swap, the other server saves that its peer is a new machine, and ignores the old one's messages
from then on. The new machine is told how long the log was, so that it doesn't take an earlier slot's
membership for its own.

A new device is told how many slots every member has saved, and which ballots the servers have promised
since. So it can't help a removed server to decide an old slot again, or break a promise that the old
device gave.

- src/server.stet, src/device.stet and src/desk.stet are the rules that each node follows.
- src/cluster.stet joins the nodes, and has the claims about all of them together.
- src/network.stet and src/simulation.stet add time and failures, and carry out the orders in
  src/orders.stet.
- src/moves.stet, src/safety.stet, src/storage.stet and src/proofs/ are the proof.

## What's proved
The proofs are about runs that finish. They don't show that anything gets done, or that the program
never panics or hangs. They assume that:

- A machine saves its disk whole before it sends, and gets no forged message.
- A disk is lost only in a swap, and a swap waits for the conditions below.
- When a server is swapped, the other is told at once, even if their link is cut.
- A new device is set up from both servers' disks, even if they're stopped or cut off. Nothing is
  proved of a spare that's simply plugged in blank.

These hold for any order of events, with any crashes, and with messages lost, repeated or late.

- The servers and the device never disagree about a slot. A committed slot never changes, and some
  machine always holds it, though that machine may be stopped.
- The log has the desk's entries in order, with none skipped or repeated, and it has each one that
  the desk was told it has.
- A server sends the device no entry, and no request for a vote, unless 20 of its ticks have passed
  since it last heard from its peer or started. What it has sent may arrive after the peer is back,
  and a message from a machine that has been replaced doesn't count as hearing the peer.
- The device forgets a vote, or is destroyed with it, only after every member has saved that slot.
- Swapping the device changes no server and no slot, and sends nothing. The new one holds no vote, and
  starts out able to vote in the next slot.
- A server rejoins or takes the lead only if it holds all that was committed until then. While it's
  out, only the other server adds to the log.
- A server's disk is destroyed only when it's out and the other holds the whole committed log. The new
  machine starts with an empty log, and is let in only once it has copied all of it.
- Until a new machine holds the slot that lets it in, it casts no vote, asks for none and commits
  nothing.
- A server is found to be joining just when it's a member that lacks the slot that last let it in.
  Printing that in the report is only tested.
- The device holds at most two votes, with at most four entries between them. An entry can be any
  length, so that doesn't limit its bytes.

These hold for the simulation that runs a script, with any seed.

- The device gets no message if neither server is crashed or replaced, the link between them is never
  cut, there's no loss and the delay stays below 20. The script may still repeat messages, crash or
  replace the device, cut the device's links and restart any machine.
- A step starts or ends just the failure that it names, except that a swap ends the old machine's
  crash. No message is delivered while its recipient is stopped or its link is cut, in either
  direction.
- A server that the script restarts keeps its disk, and remembers nothing else.
- An order stops a server only while the other holds the whole committed log, and swaps it only while
  the other is running.
- An order never stops its server while an older order could stop the other. Telling which order is
  the older is only tested.
- Each time a server's order is checked, it starts the member that it stopped if the other server is
  out, that server or the device has crashed, or their link is cut. Even once its server is voted out,
  it doesn't leave it stopped while the other runs and can't reach the device. A machine that the
  script has crashed stays down until it's restarted or swapped.
- Each time the device's order is checked, it makes the swap if every member has saved the slots that
  the device holds votes in, and otherwise does nothing. The new device is running.
- The figures for "storage now" are just what the device holds, and those for "peak storage" are never
  less than any of the run's devices held at any moment.

## What's only tested
- That anything gets done: the log keeps going after one failure, a returning server rejoins, the
  device is emptied and goes back to sleep, and everything recovers once all is mended. The tests use
  hand-made failures, every mix of stopped machines and cut links, random scripts and an adversary
  that orders every event.
- That every order is checked in every tick and is done once all is mended unless it has failed, which
  orders fail or are ignored, and that a server that an order starts again remembers only its disk.
- That a failed server does get voted out with a new device's help.
- That a lone server lets its peer back in only after hearing from it.
- That the network loses, repeats and delays messages as much as the script says, that the rest arrive
  if their recipient is running and their link is whole by then, and that a stopped server does
  nothing.
- When `settle` stops, the script reader, random scripts, the exit codes and printing the report,
  including its timeline, its count of the device's messages, and that the peak isn't too high.
