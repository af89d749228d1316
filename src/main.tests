import server/scenarios { CommandResult, run_command, start_command }

fn with_tool(scene: fn()) {
  scenarios.run(main, autostart: false, files: [("script", "log Pump 2 greased\n")], scene)
}

test "a script is read from a file or from standard input" with scenarios {
  with_tool(() => {
    from_file = run_command("run script")
    expect from_file.stdout.contains("Log: 1 committed, 0 waiting\n  1. [slot 0] Pump 2 greased\n")
    expect run_command("run", input: "# today\r\n\r\nlog Pump 2 greased") == from_file
  })
}

test "the report shows the log, the memberships and what's still waiting" with scenarios {
  input = "log one\nsettle\ncrash A\nlog two\nsettle\ncrash B\nrestart A\nlog three\n"
  with_tool(() => {
    expect run_command("run", input: input).stdout.contains("""
      Log: 2 committed, 1 waiting
        1. [slot 0] one
        2. [slot 2] two
        waiting: three

      Memberships
        from slot 0: A and B, led by A
        from slot 2: B alone

      Servers
        A: up, removed, holds 1 of 3 slots
        B: down, leader, holds 3 of 3 slots
      """)
  })
}

test "a brief report has just the log, the memberships and the servers" with scenarios {
  with_tool(() => {
    expect run_command(each("run --brief script", "run script --brief")) == CommandResult {
      stdout: """
        Log: 1 committed, 0 waiting
          1. [slot 0] Pump 2 greased

        Memberships
          from slot 0: A and B, led by A

        Servers
          A: up, leader, holds 1 of 1 slot
          B: up, follower, holds 1 of 1 slot

        """,
    }
  })
}

test "the report shows a vote that's stranded on a stopped device" with scenarios {
  input = "delay 1\ncrash B\nlog pump\nwait 27\ncrash device\nlog valve\n"
  with_tool(() => {
    expect run_command("run", input: input) == CommandResult {
      stdout: """
        Timeline: 1,049 ticks
             0  > delay 1
             0  > crash B
            20  A finds B unresponsive
            27  the device votes in slot 0, for entry 1
            27  > crash device
          1049  gave up waiting for the cluster to settle

        Log: 1 committed, 1 waiting
          1. [slot 0] pump
          waiting: valve

        Memberships
          from slot 0: A and B, led by A

        Servers
          A: up, leader, holds 1 of 1 slot
          B: down, follower, holds 0 of 1 slot

        Device: down
          received: 1 message, carrying 1 entry
          peak storage: 1 vote, 1 entry, 4 bytes of text
          storage now: 1 vote, 1 entry, 4 bytes of text

        """,
    }
  })
}

test "votes, entries and bytes are each reported at their own peak" with scenarios {
  outages = ["log a\nlog b\nlog c", "log café closed", "log d"]
  input = outages.map(entries => "crash B\n{entries}\nsettle\nrestart B\nsettle\n").join("")
  with_tool(() => {
    expect run_command("run", input: input).stdout.ends_with("""
        peak storage: 2 votes, 3 entries, 12 bytes of text
        storage now: 0 votes, 0 entries, 0 bytes of text

      """)
  })
}

test "an entry can't send control characters to the terminal" with scenarios {
  with_tool(() => {
    expect run_command("run", input: "log a\u{1b}[2Jb").stdout.contains("a\u{fffd}[2Jb")
    waiting = run_command("run", input: "loss 100\nlog a\u{1b}[2Jb")
    expect waiting.stdout.contains("waiting: a\u{fffd}[2Jb")
  })
}

test "a mistake is reported, and nothing is run" with scenarios {
  with_tool(() => {
    expect run_command("run", input: "log one\n\ncrash C\n")
      == CommandResult { exit_code: 1, stderr: "spare: line 3: expected A, B or device\n" }
    expect run_command("run missing")
      == CommandResult { exit_code: 2, stderr: "spare: \"missing\": no such file or folder\n" }
    expect run_command("run --seed -1").exit_code == 2
  })
}

test "a random script can be run, and depends only on its seed" with scenarios {
  with_tool(() => {
    made = run_command("random --seed 5 --failures 3")
    expect made == run_command("random --seed 5 --failures 3")
    expect made != run_command("random --seed 6 --failures 3")
    count = made.stdout.count("log ")
    expect run_command("run", input: made.stdout).stdout.contains("{count} committed, 0 waiting")
  })
}

test "a random script has replacements only if they're asked for" with scenarios {
  with_tool(() => {
    plain = run_command("random --seed 5 --failures 2")
    expect plain.stdout == """
      wait 49
      cut B device
      log Generator 4: greased
      log Valve 4: greased
      wait 29
      heal B device
      log Lifeboat 4: seal replaced
      log Lifeboat 2: seal replaced
      wait 5
      duplicates 24%
      wait 44
      duplicates 0%

      """
    expect run_command("random --seed 5 --failures 2 --replacements 0") == plain
    expect run_command("random --replacements 3").stdout.count("replace ") == 3
    expect run_command("random --replacements -1").exit_code == 2
  })
}

test "the seed chooses the network's luck" with scenarios {
  input = "loss 30\ncrash B\nlog pump\n"
  with_tool(() => {
    first = run_command("run --seed 5", input: input)
    expect first == run_command("run --seed 5", input: input)
    expect first != run_command("run --seed 6", input: input)
  })
}

test "a reader that stops early ends the command quietly" with scenarios {
  with_tool(() => {
    tool = start_command("run", piped_input: "log pump\n", has_piped_output: true)
    tool.close_output()
    tool.close_input()
    expect tool.wait_for_exit(1s) == 141 and tool.stderr() == ""
  })
}

const outage: [u8] = embed "../examples/outage.txt"
const outage_report: [u8] = embed "../examples/outage.out"

test "the README's example prints its report" with scenarios {
  with_tool(() => {
    expect run_command("run", input: outage.utf8_lossy())
      == CommandResult { stdout: outage_report.utf8_lossy() }
  })
}

fn expect_report(command: Str, input: Str, report: Str) {
  with_tool(() => {
    expect run_command(command, input: input) == CommandResult { stdout: report }
  })
}

test "a dead server is replaced, and the new machine can take over" with scenarios {
  input = """
    log Pump 2: seal replaced
    settle
    crash B
    settle
    log Crane: cable inspected
    settle
    replace B
    settle
    crash A
    settle
    log Flare: igniter tested
    """

  expect_report("run --brief", input, """
    Log: 3 committed, 0 waiting
      1. [slot 0] Pump 2: seal replaced
      2. [slot 2] Crane: cable inspected
      3. [slot 5] Flare: igniter tested

    Memberships
      from slot 0: A and B, led by A
      from slot 2: A alone
      from slot 4: A and B, led by A
      from slot 5: B alone

    Servers
      A: down, removed, holds 4 of 6 slots
      B: up, leader, holds 6 of 6 slots

    Replacements
      B: done

    """)
}

test "a new machine that's cut off stays blank" with scenarios {
  input = """
    log Pump 2: seal replaced
    settle
    crash B
    settle
    cut A B
    replace B
    log Crane: cable inspected
    """

  expect_report("run --brief", input, """
    Log: 2 committed, 0 waiting
      1. [slot 0] Pump 2: seal replaced
      2. [slot 2] Crane: cable inspected

    Memberships
      from slot 0: A and B, led by A
      from slot 2: A alone

    Servers
      A: up, leader, holds 3 of 3 slots
      B: up, removed, holds 0 of 3 slots

    Replacements
      B: copying

    """)
}

test "no disk is destroyed while the only member is down" with scenarios {
  input = """
    log Pump 2: seal replaced
    settle
    crash B
    settle
    log Crane: cable inspected
    settle
    crash A
    restart B
    replace A
    replace B
    log Flare: igniter tested
    """

  expect_report("run --brief", input, """
    Log: 2 committed, 1 waiting
      1. [slot 0] Pump 2: seal replaced
      2. [slot 2] Crane: cable inspected
      waiting: Flare: igniter tested

    Memberships
      from slot 0: A and B, led by A
      from slot 2: A alone

    Servers
      A: down, leader, holds 3 of 3 slots
      B: up, removed, holds 1 of 3 slots

    Replacements
      A: waiting
      B: waiting

    """)
}

test "settling waits for an order, and gives up as usual" with scenarios {
  input = """
    crash A
    crash B
    replace b
    """

  expect_report("run", input, """
    Timeline: 1,060 ticks
         0  > crash A
         0  > crash B
         0  > replace B
      1060  gave up waiting for the cluster to settle

    Log: 0 committed, 0 waiting

    Memberships
      from slot 0: A and B, led by A

    Servers
      A: down, leader, holds 0 of 0 slots
      B: down, follower, holds 0 of 0 slots

    Replacements
      B: waiting

    Device: up
      received: 0 messages, carrying 0 entries
      peak storage: 0 votes, 0 entries, 0 bytes of text
      storage now: 0 votes, 0 entries, 0 bytes of text

    """)
}

test "the desk can't be replaced" with scenarios {
  with_tool(() => {
    expect run_command("run", input: "log Pump 2: seal replaced\nreplace desk\n")
      == CommandResult { exit_code: 1, stderr: "spare: line 2: expected A, B or device\n" }
  })
}

test "both servers are replaced in turn, the older order first" with scenarios {
  input = """
    log Pump 2: seal replaced
    settle
    replace b
    replace A
    replace B
    settle
    log Crane: cable inspected
    """

  expect_report("run --brief", input, """
    Log: 2 committed, 0 waiting
      1. [slot 0] Pump 2: seal replaced
      2. [slot 5] Crane: cable inspected

    Memberships
      from slot 0: A and B, led by A
      from slot 2: A alone
      from slot 3: A and B, led by A
      from slot 4: B alone
      from slot 5: A and B, led by B

    Servers
      A: up, follower, holds 6 of 6 slots
      B: up, leader, holds 6 of 6 slots

    Replacements
      B: done
      A: done

    """)
}

test "an order for the only member waits until the other has been replaced" with scenarios {
  input = """
    crash B
    settle
    replace A
    log Pump 2: seal replaced
    settle
    replace B
    settle
    log Crane: cable inspected
    """

  expect_report("run --brief", input, """
    Log: 2 committed, 0 waiting
      1. [slot 1] Pump 2: seal replaced
      2. [slot 5] Crane: cable inspected

    Memberships
      from slot 0: A and B, led by A
      from slot 1: A alone
      from slot 3: A and B, led by A
      from slot 4: B alone
      from slot 5: A and B, led by B

    Servers
      A: up, follower, holds 6 of 6 slots
      B: up, leader, holds 6 of 6 slots

    Replacements
      A: done
      B: done

    """)
}

test "a stopped server is started again when the device fails" with scenarios {
  input = """
    replace B
    wait 5
    crash device
    log Pump 2: seal replaced
    """

  expect_report("run --brief", input, """
    Log: 1 committed, 0 waiting
      1. [slot 0] Pump 2: seal replaced

    Memberships
      from slot 0: A and B, led by A

    Servers
      A: up, leader, holds 1 of 1 slot
      B: up, follower, holds 1 of 1 slot

    Replacements
      B: waiting

    """)
}

test "the timeline shows an order, and each thing that it does" with scenarios {
  input = "delay 1\nreplace b\nwait 5\ncrash device\nwait 5\nrestart device\nreplace B\n"
  expect_report("run", input, """
    Timeline: 38 ticks
       0  > delay 1
       0  > replace B
       1  B is stopped to be replaced
       5  > crash device
       6  B is started again
      10  > restart device
      10  > replace B
      11  B is stopped to be replaced
      30  A finds B unresponsive
      33  the device votes in slot 0, for A alone
      33  slot 0 removes B
      34  B is replaced
      35  the device forgets slot 0
      37  slot 1 lets B rejoin

    Log: 0 committed, 0 waiting

    Memberships
      from slot 0: A and B, led by A
      from slot 1: A alone
      from slot 2: A and B, led by A

    Servers
      A: up, leader, holds 2 of 2 slots
      B: up, follower, holds 2 of 2 slots

    Replacements
      B: done

    Device: up
      received: 4 messages, carrying 0 entries
      peak storage: 1 vote, 0 entries, 0 bytes of text
      storage now: 0 votes, 0 entries, 0 bytes of text

    """)
}

test "a voted-out server is started again when the device's answer is dropped" with scenarios {
  input = "delay 1\nreplace B\nwait 23\ncut A device\nlog Pump 2: seal replaced\n"
  expect_report("run --brief", input, """
    Log: 1 committed, 0 waiting
      1. [slot 1] Pump 2: seal replaced

    Memberships
      from slot 0: A and B, led by A
      from slot 1: A alone
      from slot 3: A and B, led by A

    Servers
      A: up, leader, holds 3 of 3 slots
      B: up, follower, holds 3 of 3 slots

    Replacements
      B: done

    """)
}

test "the device is swapped in the first tick" with scenarios {
  input = """
    log Pump 2: seal replaced
    replace device
    """

  expect_report("run", input, """
    Timeline: 8 ticks
      0  > replace device
      1  the device is replaced

    Log: 1 committed, 0 waiting
      1. [slot 0] Pump 2: seal replaced

    Memberships
      from slot 0: A and B, led by A

    Servers
      A: up, leader, holds 1 of 1 slot
      B: up, follower, holds 1 of 1 slot

    Replacements
      device: done

    Device: up
      received: 0 messages, carrying 0 entries
      peak storage: 0 votes, 0 entries, 0 bytes of text
      storage now: 0 votes, 0 entries, 0 bytes of text

    """)
}

test "a dead device is replaced, and the new one helps to vote a server out" with scenarios {
  input = """
    log Pump 2: seal replaced
    settle
    crash device
    replace device
    settle
    crash A
    settle
    log Crane: cable inspected
    """

  expect_report("run --brief", input, """
    Log: 2 committed, 0 waiting
      1. [slot 0] Pump 2: seal replaced
      2. [slot 2] Crane: cable inspected

    Memberships
      from slot 0: A and B, led by A
      from slot 2: B alone

    Servers
      A: down, removed, holds 1 of 3 slots
      B: up, leader, holds 3 of 3 slots

    Replacements
      device: done

    """)
}

test "a new device lets a server's order go ahead" with scenarios {
  input = """
    log Pump 2: seal replaced
    settle
    crash device
    replace B
    wait 100
    replace DEVICE
    replace device
    settle
    log Crane: cable inspected
    """

  expect_report("run --brief", input, """
    Log: 2 committed, 0 waiting
      1. [slot 0] Pump 2: seal replaced
      2. [slot 3] Crane: cable inspected

    Memberships
      from slot 0: A and B, led by A
      from slot 2: A alone
      from slot 3: A and B, led by A

    Servers
      A: up, leader, holds 4 of 4 slots
      B: up, follower, holds 4 of 4 slots

    Replacements
      B: done
      device: done

    """)
}

test "a new device's cut link stays cut" with scenarios {
  input = """
    cut A device
    replace device
    settle
    crash B
    log Pump 2: seal replaced
    """

  expect_report("run --brief", input, """
    Log: 0 committed, 1 waiting
      waiting: Pump 2: seal replaced

    Memberships
      from slot 0: A and B, led by A

    Servers
      A: up, leader, holds 0 of 0 slots
      B: down, follower, holds 0 of 0 slots

    Replacements
      device: done

    """)
}

test "crashing the device cancels no order" with scenarios {
  input = """
    replace device
    settle
    crash device
    replace device
    crash device
    settle
    crash B
    log Pump 2: seal replaced
    """

  expect_report("run --brief", input, """
    Log: 1 committed, 0 waiting
      1. [slot 0] Pump 2: seal replaced

    Memberships
      from slot 0: A and B, led by A
      from slot 2: A alone

    Servers
      A: up, leader, holds 2 of 2 slots
      B: down, removed, holds 0 of 2 slots

    Replacements
      device: done
      device: done

    """)
}

test "the device's counts and peaks cover the one that was replaced" with scenarios {
  input = """
    delay 1
    crash B
    log Pump 2: seal replaced
    settle
    restart B
    settle
    wait 50
    replace device
    """

  expect_report("run", input, """
    Timeline: 89 ticks
       0  > delay 1
       0  > crash B
      20  A finds B unresponsive
      27  the device votes in slot 0, for entry 1
      31  the device votes in slot 1, for A alone
      31  slot 1 removes B
      33  the device forgets slot 0
      33  the device forgets slot 1
      33  > restart B
      37  slot 2 lets B rejoin
      88  > replace device
      89  the device is replaced

    Log: 1 committed, 0 waiting
      1. [slot 0] Pump 2: seal replaced

    Memberships
      from slot 0: A and B, led by A
      from slot 2: A alone
      from slot 3: A and B, led by A

    Servers
      A: up, leader, holds 3 of 3 slots
      B: up, follower, holds 3 of 3 slots

    Replacements
      device: done

    Device: up
      received: 5 messages, carrying 1 entry
      peak storage: 2 votes, 1 entry, 21 bytes of text
      storage now: 0 votes, 0 entries, 0 bytes of text

    """)
}

test "the older server's order goes first, though the device's lies between them" with scenarios {
  input = """
    crash device
    replace A
    replace device
    replace B
    """

  expect_report("run --brief", input, """
    Log: 0 committed, 0 waiting

    Memberships
      from slot 0: A and B, led by A
      from slot 1: B alone
      from slot 2: A and B, led by B
      from slot 3: A alone
      from slot 4: A and B, led by A

    Servers
      A: up, leader, holds 4 of 4 slots
      B: up, follower, holds 4 of 4 slots

    Replacements
      A: done
      device: done
      B: done

    """)
}

test "an order that has started its server again still goes before a younger one" with scenarios {
  input = """
    replace B
    wait 5
    crash device
    replace device
    replace A
    """

  expect_report("run --brief", input, """
    Log: 0 committed, 0 waiting

    Memberships
      from slot 0: A and B, led by A
      from slot 1: A alone
      from slot 2: A and B, led by A
      from slot 3: B alone
      from slot 4: A and B, led by B

    Servers
      A: up, follower, holds 4 of 4 slots
      B: up, leader, holds 4 of 4 slots

    Replacements
      B: done
      device: done
      A: done

    """)
}

test "a new machine that dies while it's copying is replaced in its turn" with scenarios {
  input = """
    replace B
    wait 32
    crash B
    wait 100
    replace B
    settle
    log Pump 2: seal replaced
    """

  expect_report("run --brief", input, """
    Log: 1 committed, 0 waiting
      1. [slot 2] Pump 2: seal replaced

    Memberships
      from slot 0: A and B, led by A
      from slot 1: A alone
      from slot 2: A and B, led by A

    Servers
      A: up, leader, holds 3 of 3 slots
      B: up, follower, holds 3 of 3 slots

    Replacements
      B: failed
      B: done

    """)
}

test "only the first order after a new machine's crash is taken, and a restart keeps it"
    with scenarios {
  input = """
    log Pump 2: seal replaced
    settle
    crash B
    settle
    cut A B
    replace B
    wait 10
    crash B
    replace B
    replace B
    restart B
    """

  expect_report("run --brief", input, """
    Log: 1 committed, 0 waiting
      1. [slot 0] Pump 2: seal replaced

    Memberships
      from slot 0: A and B, led by A
      from slot 2: A alone

    Servers
      A: up, leader, holds 2 of 2 slots
      B: up, removed, holds 0 of 2 slots

    Replacements
      B: failed
      B: copying

    """)
}

test "an order is still ignored once the crashed new machine has been restarted" with scenarios {
  input = """
    log Pump 2: seal replaced
    settle
    crash B
    settle
    cut A B
    replace B
    wait 10
    crash B
    restart B
    replace B
    heal A B
    """

  expect_report("run --brief", input, """
    Log: 1 committed, 0 waiting
      1. [slot 0] Pump 2: seal replaced

    Memberships
      from slot 0: A and B, led by A
      from slot 2: A alone
      from slot 3: A and B, led by A

    Servers
      A: up, leader, holds 3 of 3 slots
      B: up, follower, holds 3 of 3 slots

    Replacements
      B: done

    """)
}

test "an order and an entry finish after a long delay is lowered" with scenarios {
  input = """
    delay 2000
    wait 2000
    delay 3
    replace B
    log Pump 2: seal replaced
    """

  expect_report("run --brief", input, """
    Log: 1 committed, 0 waiting
      1. [slot 0] Pump 2: seal replaced

    Memberships
      from slot 0: A and B, led by A
      from slot 2: A alone
      from slot 3: A and B, led by A

    Servers
      A: up, leader, holds 3 of 3 slots
      B: up, follower, holds 3 of 3 slots

    Replacements
      B: done

    """)
}

test "a crashed server is voted out after a long delay is lowered" with scenarios {
  input = """
    delay 2000
    wait 2000
    delay 3
    crash B
    log Pump 2: seal replaced
    """

  expect_report("run --brief", input, """
    Log: 1 committed, 0 waiting
      1. [slot 0] Pump 2: seal replaced

    Memberships
      from slot 0: A and B, led by A
      from slot 2: A alone

    Servers
      A: up, leader, holds 2 of 2 slots
      B: down, removed, holds 0 of 2 slots

    """)
}

test "a member that never got the slot that let it in is joining" with scenarios {
  input = """
    crash B
    settle
    restart B
    wait 8
    cut A B
    crash A
    log Pump 2: seal replaced
    """

  expect_report("run --brief", input, """
    Log: 0 committed, 1 waiting
      waiting: Pump 2: seal replaced

    Memberships
      from slot 0: A and B, led by A
      from slot 1: A alone
      from slot 2: A and B, led by A

    Servers
      A: down, leader, holds 2 of 2 slots
      B: up, joining, holds 1 of 2 slots

    """)
}

test "a script in a folder can have comments, CR LF, spare spaces and no last newline"
    with scenarios {
  night = "# Night shift\r\n\r\n  log   Pump #2: seal replaced  \r\nsettle\r\ncrash a\r\nsettle\r\n"
    + "log crash B"
  scenarios.run(main, autostart: false, files: [("drills/night.txt", night)], () => {
    expect run_command("run --brief drills/night.txt") == CommandResult {
      stdout: """
        Log: 2 committed, 0 waiting
          1. [slot 0] Pump #2: seal replaced
          2. [slot 2] crash B

        Memberships
          from slot 0: A and B, led by A
          from slot 2: B alone

        Servers
          A: down, removed, holds 1 of 3 slots
          B: up, leader, holds 3 of 3 slots

        """,
    }
  })
}

test "with every message lost, the report shows an entry waiting and an idle device"
    with scenarios {
  input = """
    loss 100
    log Pump 2: seal replaced
    """

  expect_report("run", input, """
    Timeline: 1,060 ticks
         0  > loss 100%
        20  A finds B unresponsive
        20  B finds A unresponsive
      1060  gave up waiting for the cluster to settle

    Log: 0 committed, 1 waiting
      waiting: Pump 2: seal replaced

    Memberships
      from slot 0: A and B, led by A

    Servers
      A: up, leader, holds 0 of 0 slots
      B: up, follower, holds 0 of 0 slots

    Device: up
      received: 0 messages, carrying 0 entries
      peak storage: 0 votes, 0 entries, 0 bytes of text
      storage now: 0 votes, 0 entries, 0 bytes of text

    """)
}

test "equal entries are each logged once, though every message is repeated" with scenarios {
  input = """
    duplicates 100%
    log Valve 1: greased
    log Valve 1: greased
    log Valve 2:\u{1b} greased
    log Valve 3: greased
    log Valve 4: greased
    """

  expect_report("run --brief", input, """
    Log: 5 committed, 0 waiting
      1. [slot 0] Valve 1: greased
      2. [slot 0] Valve 1: greased
      3. [slot 0] Valve 2:\u{fffd} greased
      4. [slot 0] Valve 3: greased
      5. [slot 1] Valve 4: greased

    Memberships
      from slot 0: A and B, led by A

    Servers
      A: up, leader, holds 2 of 2 slots
      B: up, follower, holds 2 of 2 slots

    """)
}

test "the report shows a full batch on the device" with scenarios {
  input = """
    delay 1
    crash B
    log café
    log pump
    log crane
    log flare
    log valve
    """

  expect_report("run", input, """
    Timeline: 34 ticks
       0  > delay 1
       0  > crash B
      20  A finds B unresponsive
      27  the device votes in slot 0, for entries 1 to 4
      31  the device votes in slot 1, for A alone
      31  slot 1 removes B
      33  the device forgets slot 0
      33  the device forgets slot 1

    Log: 5 committed, 0 waiting
      1. [slot 0] café
      2. [slot 0] pump
      3. [slot 0] crane
      4. [slot 0] flare
      5. [slot 2] valve

    Memberships
      from slot 0: A and B, led by A
      from slot 2: A alone

    Servers
      A: up, leader, holds 3 of 3 slots
      B: down, removed, holds 0 of 3 slots

    Device: up
      received: 5 messages, carrying 4 entries
      peak storage: 2 votes, 4 entries, 19 bytes of text
      storage now: 0 votes, 0 entries, 0 bytes of text

    """)
}

test "a seed gives the same report of loss, a cut link and an order" with scenarios {
  input = """
    loss 30%
    cut A B
    log Pump 2: seal replaced
    settle
    loss 0
    heal B A
    replace A
    """

  expect_report("run --seed 7", input, """
    Timeline: 98 ticks
       0  > loss 30%
       0  > cut A B
      20  A finds B unresponsive
      20  B finds A unresponsive
      29  the device votes in slot 0, for entry 1
      41  the device votes in slot 1, for A alone
      41  slot 1 removes B
      62  the device forgets slot 0
      62  the device forgets slot 1
      62  > loss 0%
      62  > heal B A
      62  > replace A
      63  slot 2 lets B rejoin
      64  A is stopped to be replaced
      83  B finds A unresponsive
      90  the device votes in slot 3, for B alone
      90  slot 3 removes A
      92  A is replaced
      94  the device forgets slot 3
      97  slot 4 lets A rejoin

    Log: 1 committed, 0 waiting
      1. [slot 0] Pump 2: seal replaced

    Memberships
      from slot 0: A and B, led by A
      from slot 2: A alone
      from slot 3: A and B, led by A
      from slot 4: B alone
      from slot 5: A and B, led by B

    Servers
      A: up, follower, holds 5 of 5 slots
      B: up, leader, holds 5 of 5 slots

    Replacements
      A: done

    Device: up
      received: 22 messages, carrying 1 entry
      peak storage: 2 votes, 1 entry, 21 bytes of text
      storage now: 0 votes, 0 entries, 0 bytes of text

    """)
}

test "a seed gives the same random script, with its replacements" with scenarios {
  expect_report(
    "random --seed 5 --failures 2 --replacements 2",
    "",
    """
      wait 49
      cut B device
      replace B
      log Generator 4: greased
      log Valve 4: greased
      wait 29
      heal B device
      log Lifeboat 4: seal replaced
      log Lifeboat 2: seal replaced
      wait 5
      duplicates 24%
      replace B
      wait 44
      duplicates 0%

      """,
  )
}

test "a delay that's too long is refused, with the limit" with scenarios {
  with_tool(() => {
    expect run_command("run", input: "# Slow link\n\ndelay 10001\nlog Pump 2: seal replaced\n")
      == CommandResult {
        exit_code: 1,
        stderr: "spare: line 3: expected a number of ticks from 1 to 10000\n",
      }
  })
}

test "a script that's missing is refused, with its name" with scenarios {
  with_tool(() => {
    expect run_command("run missing.txt")
      == CommandResult { exit_code: 2, stderr: "spare: \"missing.txt\": no such file or folder\n" }
  })
}
