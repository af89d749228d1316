Timeline: 193 ticks
    8  > crash B
   28  A finds B unresponsive
   38  the device votes in slot 1, for entries 2 to 3
   43  the device votes in slot 2, for A alone
   43  slot 2 removes B
   48  the device forgets slot 1
   48  the device forgets slot 2
   52  > crash A
   52  > restart B
   72  B finds A unresponsive
  152  > restart A
  159  slot 5 lets B rejoin
  161  > crash A
  183  B finds A unresponsive
  188  the device votes in slot 6, for B alone
  188  slot 6 removes A
  193  the device forgets slot 6

Log: 6 committed, 0 waiting
  1. [slot 0] Pump 2: seal replaced
  2. [slot 1] Crane: cable inspected
  3. [slot 1] Flare: igniter tested
  4. [slot 3] Lifeboat 1: engine run
  5. [slot 4] Helideck: lights checked
  6. [slot 7] Generator 3: oil changed

Memberships
  from slot 0: A and B, led by A
  from slot 3: A alone
  from slot 6: A and B, led by A
  from slot 7: B alone

Servers
  A: down, removed, holds 6 of 8 slots
  B: up, leader, holds 8 of 8 slots

Device: up
  received: 25 messages, carrying 2 entries
  peak storage: 2 votes, 2 entries, 43 bytes of text
  storage now: 0 votes, 0 entries, 0 bytes of text
