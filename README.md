# Two Servers and a Spare

An offshore platform keeps its maintenance log on two servers, A and B. It also has one small device
with almost no storage. Under Cheap Paxos, the servers commit entries together while the device sits
idle. When one server fails, the device helps the other to settle the unfinished entries and to vote
the failed one out, and then it forgets those entries.

The command `spare` lets you rehearse that. You give it a script of entries, failures and
replacements. It plays the script on a simulated network, and reports what became of the log, which
servers were members, and how much the device had to store.

## A first run
This script is examples/dead_server.txt. It logs an entry, crashes B, logs another entry, and then
orders a new machine for B. Each `settle` lets time pass until there's nothing left to do.

```text
log Pump 2: seal replaced
settle
crash B
log Crane: cable inspected
settle
replace B
```

Build the command, and run the script.

```sh
stet build -o tmp/spare
tmp/spare run examples/dead_server.txt
```

It prints this report.

```text
Timeline: 55 ticks
   8  > crash B
  28  A finds B unresponsive
  38  the device votes in slot 1, for entry 2
  43  the device votes in slot 2, for A alone
  43  slot 2 removes B
  48  the device forgets slot 1
  48  the device forgets slot 2
  48  > replace B
  49  B is replaced
  52  slot 3 lets B rejoin

Log: 2 committed, 0 waiting
  1. [slot 0] Pump 2: seal replaced
  2. [slot 1] Crane: cable inspected

Memberships
  from slot 0: A and B, led by A
  from slot 3: A alone
  from slot 4: A and B, led by A

Servers
  A: up, leader, holds 4 of 4 slots
  B: up, follower, holds 4 of 4 slots

Replacements
  B: done

Device: up
  received: 10 messages, carrying 1 entry
  peak storage: 2 votes, 1 entry, 22 bytes of text
  storage now: 0 votes, 0 entries, 0 bytes of text
```

[examples/outage.txt](examples/outage.txt) is a longer script, and
[examples/outage.out](examples/outage.out) is its report.

## Reading the report
Time is counted in *ticks*. The log is a row of *slots*, which are numbered from 0 and decided one at
a time. A slot holds either up to four entries, or a change to which servers are *members*. The
members decide the next slot, with the device's help if they need it, and one of them leads.

- **Timeline** lists what happened, with the tick of each event. A line that begins with `>` is a step
  of the script. The steps `log`, `wait` and `settle` aren't shown.
- **Log** lists the committed entries in order, each with its slot. An entry that was written but
  isn't committed is shown as `waiting`.
- **Memberships** says which servers decided which slots. Above, slot 2 removed B, so A decided alone
  from slot 3.
- **Servers** says whether each server is `up` or `down` at the end, what its role is, and how many of
  the committed slots are on its disk. A member is the `leader`, a `follower` or `joining`, and a
  server that has been voted out is `removed`. A member is `joining` until it holds the slot that last
  let it in, whether it's up or down, and it can't take over until then.
- **Replacements** appears if the script ordered any. It shows each order as `waiting`, `copying`,
  `done` or `failed`, which are explained below.
- **Device** says whether the device is up, how many messages it received, the most that it ever
  stored and what it stores now. Votes, entries and bytes of entry text are each shown at their own
  peak. If the device was replaced, the counts and peaks cover all of the run's devices, and the rest
  is about the present one.

## The command
`run` plays a script from a file, or from standard input if you name none. With `--brief` it leaves
out the timeline and the device, so that runs can be compared. `random` prints a script of random
failures, which are all mended by its end.

```sh
tmp/spare random --seed 3 --failures 20 | tmp/spare run
tmp/spare random --replacements 3 | tmp/spare run --brief
```

`--seed` chooses the script on `random`, and the network's luck on `run`. The same script and seed
give the same run.

The exit code is 1 for a mistake in the script, 2 for a bad option or a file that can't be read, 3 if
output was lost, and 141 if its reader stopped early, as `head` does.

## Scripts
A script has one step on each line. A line that begins with `#` is a comment. The machines are `A`,
`B` and `device`. Time passes only in `wait` and `settle`, and a last `settle` is added to every
script.

| Step | What it does |
|-|-|
| `log TEXT` | Writes an entry at the operators' desk, which offers it until it's committed |
| `crash A`, `restart A` | Stops or starts a machine. It keeps only what's on its disk |
| `replace A`, `replace device` | Orders a machine to be swapped for a new one, with no log and no votes |
| `cut A B`, `heal A B` | Breaks or mends the link between two machines |
| `loss 30%`, `duplicates 10%` | Sets how many messages are lost, or arrive twice. Both start at 0 |
| `delay 10` | Sets the most ticks that a message takes, from 1 to 10000. It starts at 3 |
| `wait 100` | Lets that many ticks pass |
| `settle` | Waits until there's nothing left to do, or gives up if nothing moves and no message from an earlier, longer delay is on its way |

## Replacing a server
`replace A` or `replace B` gives an order, which does three things as time passes. It's `waiting` until
the swap, and then it's `copying`.

1. **Stop.** A running member is stopped once the log can spare it. If the other server and the
   device can then no longer vote it out, it's started again, unless the script has crashed it. The
   same goes if it's voted out, but the other is running, hasn't saved that and can't reach the device.
   When both servers could be stopped, the older order goes first.
2. **Swap.** Once the other server is running and has saved that it's the only member, the old disk
   is destroyed and a new machine starts. Cut links stay cut, and old messages may still arrive.
3. **Copy.** The new machine copies the log and rejoins. The order is `done` when it holds the slot
   that lets it in.

`crash` and `restart` act on whichever machine is there, and cancel no order. `settle` waits for
orders too.

Another order for the same server is ignored until the first is done, unless the first is `copying` and
the script has crashed the new machine and not restarted it. Then the first has `failed`, whatever that
machine does later, and `settle` doesn't wait for it. The new order is like any other.

## Replacing the device
`replace device` is an order too. Nobody is voted out and nothing is copied, so it goes straight from
`waiting` to `done`, with no slot and no message. The new device runs, even if the old one was stopped.

The swap is in the next tick, unless the device holds a vote that a member hasn't saved. Then it waits
until that server has saved the slot or is voted out, even if the device has stopped.

## What's proved
The proofs are about runs that finish. They don't show that anything gets done, or that the program
never panics or hangs.

### The main promises
These hold for any order of events, with any crashes, and with messages lost, repeated or late. Like
all of the proofs, they rest on the assumptions that come next.

- **Nothing committed is lost.** The servers and the device never disagree about a slot. A committed
  slot never changes, and some machine always holds it, though that machine may be stopped.
- **Each entry is logged once.** The committed entries are the desk's, in order, with none skipped or
  repeated. The log has each one that the desk was told it has.
- **The device is only a stand-in.** A server sends the device no entry, and no request for a vote,
  unless 20 of its ticks have passed since it last heard from its peer or started. What it has sent
  may arrive after the peer is back, and a message from a machine that has been replaced doesn't count
  as hearing the peer.
- **The device forgets nothing too soon.** It forgets a vote, or is destroyed with it, only after
  every member has saved that slot.
- **The device stores little.** It holds at most two votes, with at most four entries between them.
  An entry can be any length, so that doesn't limit its bytes.
- **A removed server has to catch up.** A server rejoins or takes the lead only if it holds all that
  was committed until then. While it's out, only the other server adds to the log.

### What the proofs assume
- A machine saves its disk whole before it sends, and gets no forged message.
- A disk is lost only in a swap, and a swap waits for the conditions in these lists.
- When a server is swapped, the other is told at once, even if their link is cut.
- A new device is set up from both servers' disks, even if they're stopped or cut off. Nothing is
  proved of a spare that's simply plugged in blank.

### New machines
These also hold for any order of events.

- A server's disk is destroyed only when it's out and the other holds the whole committed log. The new
  machine starts with an empty log, and is let in only once it has copied all of it.
- Until a new machine holds the slot that lets it in, it casts no vote, asks for none and commits
  nothing.
- Swapping the device changes no server and no slot, and sends nothing. The new one holds no vote, and
  starts out able to vote in the next slot.

### A script's failures
These, and the rest below, hold for the simulation that runs a script, with any seed.

- The device gets no message if neither server is crashed or replaced, the link between them is never
  cut, there's no loss and the delay stays below 20. The script may still repeat messages, crash or
  replace the device, cut the device's links and restart any machine.
- A step starts or ends just the failure that it names, except that a swap ends the old machine's
  crash. So a machine that the script has crashed stays down until it's restarted or swapped.
- No message is delivered while its recipient is stopped or its link is cut, in either direction.
- A server that the script restarts keeps its disk, and remembers nothing else.

### A script's orders
- An order stops a server only while the other holds the whole committed log, and swaps it only while
  the other is running.
- An order never stops its server while an older order could stop the other. Telling which order is
  the older is only tested.
- Each time a server's order is checked, it starts the member that it stopped if the other server is
  out, that server or the device has crashed, or their link is cut. Even once its server is voted out,
  it doesn't leave it stopped while the other runs and can't reach the device.
- Each time the device's order is checked, it makes the swap if every member has saved the slots that
  the device holds votes in, and otherwise does nothing. The new device is running.

### What goes into the report
- The figures for "storage now" are just what the device holds, and those for "peak storage" are never
  less than any of the run's devices held at any moment.
- A server is found to be joining just when it's a member that lacks the slot that last let it in.
  Printing that in the report is only tested.

## What's only tested
- It's only tested that anything gets done: that the log keeps going after one failure, a returning
  server rejoins, the device is emptied and goes back to sleep, and everything recovers once all is
  mended. The tests use hand-made failures, every mix of stopped machines and cut links, random
  scripts and an adversary that orders every event.
- Tests check that every order is looked at in every tick, and is done once all is mended unless it
  has failed. They also check each order's stage, which orders fail or are ignored, and that a server
  that an order starts again remembers only its disk.
- Tests check that a failed server does get voted out with a new device's help, and that a lone server
  lets its peer back in only after hearing from it.
- Tests check that the network loses, repeats and delays messages as much as the script says, that the
  rest arrive if their recipient is running and their link is whole by then, and that a stopped server
  does nothing.
- When `settle` stops is only tested, and so are the script reader, random scripts and the exit codes.
  So is printing the report, including its timeline, its count of the device's messages, and that the
  peak isn't too high.

## How it works
Each slot is decided by its own run of Paxos. With both servers in, any two of the three machines are
a quorum, and a server asks the device only when its peer is silent. A server that's alone is its own
quorum. No member is ever more than a slot behind, so the device needs room for just two.

At a swap, the other server saves that its peer is a new machine, and ignores the old one's messages
from then on. The new machine is told how long the log was, so that it doesn't take an earlier slot's
membership for its own.

A new device is told how many slots every member has saved, and which ballots the servers have promised
since. So it can't help a removed server to decide an old slot again, or break a promise that the old
device gave.

| To find | Look in |
|-|-|
| The rules that each node follows | src/server.stet, src/device.stet and src/desk.stet |
| The claims about all of the nodes together | src/cluster.stet |
| Steps, ticks and failures | src/simulation.stet and src/network.stet |
| When an order stops, starts or swaps a machine | src/orders.stet |
| When `settle` stops | src/settle.stet |
| What's recorded and printed | src/journal.stet and src/report.stet |
| The proofs | src/moves.stet, src/safety.stet and src/proofs/ |

Tests are in the .tests files in src/, where the longer ones have a heading for each rule. The scripts
in test/ run the built command on large inputs. To check a change, run `stet prove --thorough` and then
`stet test --thorough --scripts`. [NOTES.md](NOTES.md) has the rules that must always hold, and the
finer points that this page leaves out.
