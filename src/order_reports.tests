// Whole reports of scripts that give orders, under the same headings as orders.tests.
import server/scenarios
import ./main { expect_report }

// A server's order, from waiting to done.

test "a dead server is replaced, and the new machine can take over" with scenarios {
  input = """
    log Pump 2: seal replaced
    settle
    crash B
    settle
    log Crane: cable inspected
    settle
    replace B
    settle
    crash A
    settle
    log Flare: igniter tested
    """

  expect_report("run --brief", input, """
    Log: 3 committed, 0 waiting
      1. [slot 0] Pump 2: seal replaced
      2. [slot 2] Crane: cable inspected
      3. [slot 5] Flare: igniter tested

    Memberships
      from slot 0: A and B, led by A
      from slot 2: A alone
      from slot 4: A and B, led by A
      from slot 5: B alone

    Servers
      A: down, removed, holds 4 of 6 slots
      B: up, leader, holds 6 of 6 slots

    Replacements
      B: done

    """)
}

test "a new machine that's cut off stays blank" with scenarios {
  input = """
    log Pump 2: seal replaced
    settle
    crash B
    settle
    cut A B
    replace B
    log Crane: cable inspected
    """

  expect_report("run --brief", input, """
    Log: 2 committed, 0 waiting
      1. [slot 0] Pump 2: seal replaced
      2. [slot 2] Crane: cable inspected

    Memberships
      from slot 0: A and B, led by A
      from slot 2: A alone

    Servers
      A: up, leader, holds 3 of 3 slots
      B: up, removed, holds 0 of 3 slots

    Replacements
      B: copying

    """)
}

test "no disk is destroyed while the only member is down" with scenarios {
  input = """
    log Pump 2: seal replaced
    settle
    crash B
    settle
    log Crane: cable inspected
    settle
    crash A
    restart B
    replace A
    replace B
    log Flare: igniter tested
    """

  expect_report("run --brief", input, """
    Log: 2 committed, 1 waiting
      1. [slot 0] Pump 2: seal replaced
      2. [slot 2] Crane: cable inspected
      waiting: Flare: igniter tested

    Memberships
      from slot 0: A and B, led by A
      from slot 2: A alone

    Servers
      A: down, leader, holds 3 of 3 slots
      B: up, removed, holds 1 of 3 slots

    Replacements
      A: waiting
      B: waiting

    """)
}

test "the timeline shows an order, and each thing that it does" with scenarios {
  input = "delay 1\nreplace b\nwait 5\ncrash device\nwait 5\nrestart device\nreplace B\n"
  expect_report("run", input, """
    Timeline: 38 ticks
       0  > delay 1
       0  > replace B
       1  B is stopped to be replaced
       5  > crash device
       6  B is started again
      10  > restart device
      10  > replace B
      11  B is stopped to be replaced
      30  A finds B unresponsive
      33  the device votes in slot 0, for A alone
      33  slot 0 removes B
      34  B is replaced
      35  the device forgets slot 0
      37  slot 1 lets B rejoin

    Log: 0 committed, 0 waiting

    Memberships
      from slot 0: A and B, led by A
      from slot 1: A alone
      from slot 2: A and B, led by A

    Servers
      A: up, leader, holds 2 of 2 slots
      B: up, follower, holds 2 of 2 slots

    Replacements
      B: done

    Device: up
      received: 4 messages, carrying 0 entries
      peak storage: 1 vote, 0 entries, 0 bytes of text
      storage now: 0 votes, 0 entries, 0 bytes of text

    """)
}

// Stopping a server.

test "an order for the only member waits until the other has been replaced" with scenarios {
  input = """
    crash B
    settle
    replace A
    log Pump 2: seal replaced
    settle
    replace B
    settle
    log Crane: cable inspected
    """

  expect_report("run --brief", input, """
    Log: 2 committed, 0 waiting
      1. [slot 1] Pump 2: seal replaced
      2. [slot 5] Crane: cable inspected

    Memberships
      from slot 0: A and B, led by A
      from slot 1: A alone
      from slot 3: A and B, led by A
      from slot 4: B alone
      from slot 5: A and B, led by B

    Servers
      A: up, follower, holds 6 of 6 slots
      B: up, leader, holds 6 of 6 slots

    Replacements
      A: done
      B: done

    """)
}

// Starting it again.

test "a stopped server is started again when the device fails" with scenarios {
  input = """
    replace B
    wait 5
    crash device
    log Pump 2: seal replaced
    """

  expect_report("run --brief", input, """
    Log: 1 committed, 0 waiting
      1. [slot 0] Pump 2: seal replaced

    Memberships
      from slot 0: A and B, led by A

    Servers
      A: up, leader, holds 1 of 1 slot
      B: up, follower, holds 1 of 1 slot

    Replacements
      B: waiting

    """)
}

test "a voted-out server is started again when the device's answer is dropped" with scenarios {
  input = "delay 1\nreplace B\nwait 23\ncut A device\nlog Pump 2: seal replaced\n"
  expect_report("run --brief", input, """
    Log: 1 committed, 0 waiting
      1. [slot 1] Pump 2: seal replaced

    Memberships
      from slot 0: A and B, led by A
      from slot 1: A alone
      from slot 3: A and B, led by A

    Servers
      A: up, leader, holds 3 of 3 slots
      B: up, follower, holds 3 of 3 slots

    Replacements
      B: done

    """)
}

// A new server that crashes while copying.

test "a new machine that dies while it's copying is replaced in its turn" with scenarios {
  input = """
    replace B
    wait 32
    crash B
    wait 100
    replace B
    settle
    log Pump 2: seal replaced
    """

  expect_report("run --brief", input, """
    Log: 1 committed, 0 waiting
      1. [slot 2] Pump 2: seal replaced

    Memberships
      from slot 0: A and B, led by A
      from slot 1: A alone
      from slot 2: A and B, led by A

    Servers
      A: up, leader, holds 3 of 3 slots
      B: up, follower, holds 3 of 3 slots

    Replacements
      B: failed
      B: done

    """)
}

test "only the first order after a new machine's crash is taken, and a restart keeps it"
    with scenarios {
  input = """
    log Pump 2: seal replaced
    settle
    crash B
    settle
    cut A B
    replace B
    wait 10
    crash B
    replace B
    replace B
    restart B
    """

  expect_report("run --brief", input, """
    Log: 1 committed, 0 waiting
      1. [slot 0] Pump 2: seal replaced

    Memberships
      from slot 0: A and B, led by A
      from slot 2: A alone

    Servers
      A: up, leader, holds 2 of 2 slots
      B: up, removed, holds 0 of 2 slots

    Replacements
      B: failed
      B: copying

    """)
}

test "an order is still ignored once the crashed new machine has been restarted" with scenarios {
  input = """
    log Pump 2: seal replaced
    settle
    crash B
    settle
    cut A B
    replace B
    wait 10
    crash B
    restart B
    replace B
    heal A B
    """

  expect_report("run --brief", input, """
    Log: 1 committed, 0 waiting
      1. [slot 0] Pump 2: seal replaced

    Memberships
      from slot 0: A and B, led by A
      from slot 2: A alone
      from slot 3: A and B, led by A

    Servers
      A: up, leader, holds 3 of 3 slots
      B: up, follower, holds 3 of 3 slots

    Replacements
      B: done

    """)
}

// The device's order.

test "the device is swapped in the first tick" with scenarios {
  input = """
    log Pump 2: seal replaced
    replace device
    """

  expect_report("run", input, """
    Timeline: 8 ticks
      0  > replace device
      1  the device is replaced

    Log: 1 committed, 0 waiting
      1. [slot 0] Pump 2: seal replaced

    Memberships
      from slot 0: A and B, led by A

    Servers
      A: up, leader, holds 1 of 1 slot
      B: up, follower, holds 1 of 1 slot

    Replacements
      device: done

    Device: up
      received: 0 messages, carrying 0 entries
      peak storage: 0 votes, 0 entries, 0 bytes of text
      storage now: 0 votes, 0 entries, 0 bytes of text

    """)
}

test "a dead device is replaced, and the new one helps to vote a server out" with scenarios {
  input = """
    log Pump 2: seal replaced
    settle
    crash device
    replace device
    settle
    crash A
    settle
    log Crane: cable inspected
    """

  expect_report("run --brief", input, """
    Log: 2 committed, 0 waiting
      1. [slot 0] Pump 2: seal replaced
      2. [slot 2] Crane: cable inspected

    Memberships
      from slot 0: A and B, led by A
      from slot 2: B alone

    Servers
      A: down, removed, holds 1 of 3 slots
      B: up, leader, holds 3 of 3 slots

    Replacements
      device: done

    """)
}

test "a new device lets a server's order go ahead" with scenarios {
  input = """
    log Pump 2: seal replaced
    settle
    crash device
    replace B
    wait 100
    replace DEVICE
    replace device
    settle
    log Crane: cable inspected
    """

  expect_report("run --brief", input, """
    Log: 2 committed, 0 waiting
      1. [slot 0] Pump 2: seal replaced
      2. [slot 3] Crane: cable inspected

    Memberships
      from slot 0: A and B, led by A
      from slot 2: A alone
      from slot 3: A and B, led by A

    Servers
      A: up, leader, holds 4 of 4 slots
      B: up, follower, holds 4 of 4 slots

    Replacements
      B: done
      device: done

    """)
}

test "a new device's cut link stays cut" with scenarios {
  input = """
    cut A device
    replace device
    settle
    crash B
    log Pump 2: seal replaced
    """

  expect_report("run --brief", input, """
    Log: 0 committed, 1 waiting
      waiting: Pump 2: seal replaced

    Memberships
      from slot 0: A and B, led by A

    Servers
      A: up, leader, holds 0 of 0 slots
      B: down, follower, holds 0 of 0 slots

    Replacements
      device: done

    """)
}

test "crashing the device cancels no order" with scenarios {
  input = """
    replace device
    settle
    crash device
    replace device
    crash device
    settle
    crash B
    log Pump 2: seal replaced
    """

  expect_report("run --brief", input, """
    Log: 1 committed, 0 waiting
      1. [slot 0] Pump 2: seal replaced

    Memberships
      from slot 0: A and B, led by A
      from slot 2: A alone

    Servers
      A: up, leader, holds 2 of 2 slots
      B: down, removed, holds 0 of 2 slots

    Replacements
      device: done
      device: done

    """)
}

test "the device's counts and peaks cover the one that was replaced" with scenarios {
  input = """
    delay 1
    crash B
    log Pump 2: seal replaced
    settle
    restart B
    settle
    wait 50
    replace device
    """

  expect_report("run", input, """
    Timeline: 89 ticks
       0  > delay 1
       0  > crash B
      20  A finds B unresponsive
      27  the device votes in slot 0, for entry 1
      31  the device votes in slot 1, for A alone
      31  slot 1 removes B
      33  the device forgets slot 0
      33  the device forgets slot 1
      33  > restart B
      37  slot 2 lets B rejoin
      88  > replace device
      89  the device is replaced

    Log: 1 committed, 0 waiting
      1. [slot 0] Pump 2: seal replaced

    Memberships
      from slot 0: A and B, led by A
      from slot 2: A alone
      from slot 3: A and B, led by A

    Servers
      A: up, leader, holds 3 of 3 slots
      B: up, follower, holds 3 of 3 slots

    Replacements
      device: done

    Device: up
      received: 5 messages, carrying 1 entry
      peak storage: 2 votes, 1 entry, 21 bytes of text
      storage now: 0 votes, 0 entries, 0 bytes of text

    """)
}

// The older order goes first.

test "both servers are replaced in turn, the older order first" with scenarios {
  input = """
    log Pump 2: seal replaced
    settle
    replace b
    replace A
    replace B
    settle
    log Crane: cable inspected
    """

  expect_report("run --brief", input, """
    Log: 2 committed, 0 waiting
      1. [slot 0] Pump 2: seal replaced
      2. [slot 5] Crane: cable inspected

    Memberships
      from slot 0: A and B, led by A
      from slot 2: A alone
      from slot 3: A and B, led by A
      from slot 4: B alone
      from slot 5: A and B, led by B

    Servers
      A: up, follower, holds 6 of 6 slots
      B: up, leader, holds 6 of 6 slots

    Replacements
      B: done
      A: done

    """)
}

test "the older server's order goes first, though the device's lies between them" with scenarios {
  input = """
    crash device
    replace A
    replace device
    replace B
    """

  expect_report("run --brief", input, """
    Log: 0 committed, 0 waiting

    Memberships
      from slot 0: A and B, led by A
      from slot 1: B alone
      from slot 2: A and B, led by B
      from slot 3: A alone
      from slot 4: A and B, led by A

    Servers
      A: up, leader, holds 4 of 4 slots
      B: up, follower, holds 4 of 4 slots

    Replacements
      A: done
      device: done
      B: done

    """)
}

test "an order that has started its server again still goes before a younger one" with scenarios {
  input = """
    replace B
    wait 5
    crash device
    replace device
    replace A
    """

  expect_report("run --brief", input, """
    Log: 0 committed, 0 waiting

    Memberships
      from slot 0: A and B, led by A
      from slot 1: A alone
      from slot 2: A and B, led by A
      from slot 3: B alone
      from slot 4: A and B, led by B

    Servers
      A: up, follower, holds 4 of 4 slots
      B: up, leader, holds 4 of 4 slots

    Replacements
      B: done
      device: done
      A: done

    """)
}
