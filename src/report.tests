// What each section of the report shows. order_reports.tests has the reports about orders.
import server/scenarios { run_command }
import ./main { expect_report, with_tool }

// The log, the memberships and the servers.

test "the report shows the log, the memberships and what's still waiting" with scenarios {
  input = "log one\nsettle\ncrash A\nlog two\nsettle\ncrash B\nrestart A\nlog three\n"
  with_tool(() => {
    expect run_command("run", input: input).stdout.contains("""
      Log: 2 committed, 1 waiting
        1. [slot 0] one
        2. [slot 2] two
        waiting: three

      Memberships
        from slot 0: A and B, led by A
        from slot 2: B alone

      Servers
        A: up, removed, holds 1 of 3 slots
        B: down, leader, holds 3 of 3 slots
      """)
  })
}

test "a brief report has just the log, the memberships and the servers" with scenarios {
  expect_report(
    each("run --brief script", "run script --brief"),
    "",
    """
      Log: 1 committed, 0 waiting
        1. [slot 0] Pump 2 greased

      Memberships
        from slot 0: A and B, led by A

      Servers
        A: up, leader, holds 1 of 1 slot
        B: up, follower, holds 1 of 1 slot

      """,
  )
}

test "equal entries are each logged once, though every message is repeated" with scenarios {
  input = """
    duplicates 100%
    log Valve 1: greased
    log Valve 1: greased
    log Valve 2:\u{1b} greased
    log Valve 3: greased
    log Valve 4: greased
    """

  expect_report("run --brief", input, """
    Log: 5 committed, 0 waiting
      1. [slot 0] Valve 1: greased
      2. [slot 0] Valve 1: greased
      3. [slot 0] Valve 2:\u{fffd} greased
      4. [slot 0] Valve 3: greased
      5. [slot 1] Valve 4: greased

    Memberships
      from slot 0: A and B, led by A

    Servers
      A: up, leader, holds 2 of 2 slots
      B: up, follower, holds 2 of 2 slots

    """)
}

test "an entry can't send control characters to the terminal" with scenarios {
  with_tool(() => {
    expect run_command("run", input: "log a\u{1b}[2Jb").stdout.contains("a\u{fffd}[2Jb")
    waiting = run_command("run", input: "loss 100\nlog a\u{1b}[2Jb")
    expect waiting.stdout.contains("waiting: a\u{fffd}[2Jb")
  })
}

// The timeline and the device.

test "with every message lost, the report shows an entry waiting and an idle device"
    with scenarios {
  input = """
    loss 100
    log Pump 2: seal replaced
    """

  expect_report("run", input, """
    Timeline: 1,060 ticks
         0  > loss 100%
        20  A finds B unresponsive
        20  B finds A unresponsive
      1060  gave up waiting for the cluster to settle

    Log: 0 committed, 1 waiting
      waiting: Pump 2: seal replaced

    Memberships
      from slot 0: A and B, led by A

    Servers
      A: up, leader, holds 0 of 0 slots
      B: up, follower, holds 0 of 0 slots

    Device: up
      received: 0 messages, carrying 0 entries
      peak storage: 0 votes, 0 entries, 0 bytes of text
      storage now: 0 votes, 0 entries, 0 bytes of text

    """)
}

test "the report shows a full batch on the device" with scenarios {
  input = """
    delay 1
    crash B
    log café
    log pump
    log crane
    log flare
    log valve
    """

  expect_report("run", input, """
    Timeline: 34 ticks
       0  > delay 1
       0  > crash B
      20  A finds B unresponsive
      27  the device votes in slot 0, for entries 1 to 4
      31  the device votes in slot 1, for A alone
      31  slot 1 removes B
      33  the device forgets slot 0
      33  the device forgets slot 1

    Log: 5 committed, 0 waiting
      1. [slot 0] café
      2. [slot 0] pump
      3. [slot 0] crane
      4. [slot 0] flare
      5. [slot 2] valve

    Memberships
      from slot 0: A and B, led by A
      from slot 2: A alone

    Servers
      A: up, leader, holds 3 of 3 slots
      B: down, removed, holds 0 of 3 slots

    Device: up
      received: 5 messages, carrying 4 entries
      peak storage: 2 votes, 4 entries, 19 bytes of text
      storage now: 0 votes, 0 entries, 0 bytes of text

    """)
}

test "the report shows a vote that's stranded on a stopped device" with scenarios {
  input = "delay 1\ncrash B\nlog pump\nwait 27\ncrash device\nlog valve\n"
  expect_report("run", input, """
    Timeline: 1,049 ticks
         0  > delay 1
         0  > crash B
        20  A finds B unresponsive
        27  the device votes in slot 0, for entry 1
        27  > crash device
      1049  gave up waiting for the cluster to settle

    Log: 1 committed, 1 waiting
      1. [slot 0] pump
      waiting: valve

    Memberships
      from slot 0: A and B, led by A

    Servers
      A: up, leader, holds 1 of 1 slot
      B: down, follower, holds 0 of 1 slot

    Device: down
      received: 1 message, carrying 1 entry
      peak storage: 1 vote, 1 entry, 4 bytes of text
      storage now: 1 vote, 1 entry, 4 bytes of text

    """)
}

test "votes, entries and bytes are each reported at their own peak" with scenarios {
  outages = ["log a\nlog b\nlog c", "log café closed", "log d"]
  input = outages.map(entries => "crash B\n{entries}\nsettle\nrestart B\nsettle\n").join("")
  with_tool(() => {
    expect run_command("run", input: input).stdout.ends_with("""
        peak storage: 2 votes, 3 entries, 12 bytes of text
        storage now: 0 votes, 0 entries, 0 bytes of text

      """)
  })
}
