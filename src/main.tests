// The command line. The tests of other modules use these helpers to run the command too.
import server/scenarios { CommandResult, run_command, start_command }

const night_drill = "# Night shift\r\n\r\n  log   Pump #2: seal replaced  \r\n"
  + "settle\r\ncrash a\r\nsettle\r\nlog crash B"

const readme: [u8] = embed "../README.md"
const dead_server: [u8] = embed "../examples/dead_server.txt"
const outage: [u8] = embed "../examples/outage.txt"
const outage_report: [u8] = embed "../examples/outage.out"

pub fn with_tool(scene: fn()) {
  scenarios.run(
    main,
    autostart: false,
    files: [("script", "log Pump 2 greased\n"), ("drills/night.txt", night_drill)],
    scene,
  )
}

// Expects the command to succeed, and to print just this.
pub fn expect_report(command: Str, input: Str, report: Str) {
  with_tool(() => {
    expect run_command(command, input: input) == CommandResult { stdout: report }
  })
}

// Reading a script.

test "a script is read from a file or from standard input" with scenarios {
  with_tool(() => {
    from_file = run_command("run script")
    expect from_file.stdout.contains("Log: 1 committed, 0 waiting\n  1. [slot 0] Pump 2 greased\n")
    expect run_command("run", input: "# today\r\n\r\nlog Pump 2 greased") == from_file
  })
}

test "a script in a folder can have comments, CR LF, spare spaces and no last newline"
    with scenarios {
  expect_report(
    "run --brief drills/night.txt",
    "",
    """
      Log: 2 committed, 0 waiting
        1. [slot 0] Pump #2: seal replaced
        2. [slot 2] crash B

      Memberships
        from slot 0: A and B, led by A
        from slot 2: B alone

      Servers
        A: down, removed, holds 1 of 3 slots
        B: up, leader, holds 3 of 3 slots

      """,
  )
}

test "the README shows its first script, and the whole report" with scenarios {
  with_tool(() => {
    input = dead_server.utf8_lossy()
    for shown in [input, run_command("run", input: input).stdout] {
      expect readme.contains("```text\n{shown}```\n")
    }
  })
}

test "the README's longer example prints its report" with scenarios {
  expect_report("run", outage.utf8_lossy(), outage_report.utf8_lossy())
}

// Mistakes and exit codes.

test "a mistake is reported, and nothing is run" with scenarios {
  with_tool(() => {
    expect run_command("run", input: "log one\n\ncrash C\n")
      == CommandResult { exit_code: 1, stderr: "spare: line 3: expected A, B or device\n" }
    expect run_command("run missing")
      == CommandResult { exit_code: 2, stderr: "spare: \"missing\": no such file or folder\n" }
    expect run_command("run --seed -1").exit_code == 2
  })
}

test "the desk can't be replaced" with scenarios {
  with_tool(() => {
    expect run_command("run", input: "log Pump 2: seal replaced\nreplace desk\n")
      == CommandResult { exit_code: 1, stderr: "spare: line 2: expected A, B or device\n" }
  })
}

test "a delay that's too long is refused, with the limit" with scenarios {
  with_tool(() => {
    expect run_command("run", input: "# Slow link\n\ndelay 10001\nlog Pump 2: seal replaced\n")
      == CommandResult {
        exit_code: 1,
        stderr: "spare: line 3: expected a number of ticks from 1 to 10000\n",
      }
  })
}

test "a script that's missing is refused, with its name" with scenarios {
  with_tool(() => {
    expect run_command("run missing.txt")
      == CommandResult { exit_code: 2, stderr: "spare: \"missing.txt\": no such file or folder\n" }
  })
}

test "a reader that stops early ends the command quietly" with scenarios {
  with_tool(() => {
    tool = start_command("run", piped_input: "log pump\n", has_piped_output: true)
    tool.close_output()
    tool.close_input()
    expect tool.wait_for_exit(1s) == 141 and tool.stderr() == ""
  })
}

// Seeds and random scripts.

test "the seed chooses the network's luck" with scenarios {
  input = "loss 30\ncrash B\nlog pump\n"
  with_tool(() => {
    first = run_command("run --seed 5", input: input)
    expect first == run_command("run --seed 5", input: input)
    expect first != run_command("run --seed 6", input: input)
  })
}

test "a seed gives the same report of loss, a cut link and an order" with scenarios {
  input = """
    loss 30%
    cut A B
    log Pump 2: seal replaced
    settle
    loss 0
    heal B A
    replace A
    """

  expect_report("run --seed 7", input, """
    Timeline: 98 ticks
       0  > loss 30%
       0  > cut A B
      20  A finds B unresponsive
      20  B finds A unresponsive
      29  the device votes in slot 0, for entry 1
      41  the device votes in slot 1, for A alone
      41  slot 1 removes B
      62  the device forgets slot 0
      62  the device forgets slot 1
      62  > loss 0%
      62  > heal B A
      62  > replace A
      63  slot 2 lets B rejoin
      64  A is stopped to be replaced
      83  B finds A unresponsive
      90  the device votes in slot 3, for B alone
      90  slot 3 removes A
      92  A is replaced
      94  the device forgets slot 3
      97  slot 4 lets A rejoin

    Log: 1 committed, 0 waiting
      1. [slot 0] Pump 2: seal replaced

    Memberships
      from slot 0: A and B, led by A
      from slot 2: A alone
      from slot 3: A and B, led by A
      from slot 4: B alone
      from slot 5: A and B, led by B

    Servers
      A: up, follower, holds 5 of 5 slots
      B: up, leader, holds 5 of 5 slots

    Replacements
      A: done

    Device: up
      received: 22 messages, carrying 1 entry
      peak storage: 2 votes, 1 entry, 21 bytes of text
      storage now: 0 votes, 0 entries, 0 bytes of text

    """)
}

test "a random script can be run, and depends only on its seed" with scenarios {
  with_tool(() => {
    made = run_command("random --seed 5 --failures 3")
    expect made == run_command("random --seed 5 --failures 3")
    expect made != run_command("random --seed 6 --failures 3")
    count = made.stdout.count("log ")
    expect run_command("run", input: made.stdout).stdout.contains("{count} committed, 0 waiting")
  })
}

test "a random script has replacements only if they're asked for" with scenarios {
  with_tool(() => {
    plain = run_command("random --seed 5 --failures 2")
    expect plain.stdout == """
      wait 49
      cut B device
      log Generator 4: greased
      log Valve 4: greased
      wait 29
      heal B device
      log Lifeboat 4: seal replaced
      log Lifeboat 2: seal replaced
      wait 5
      duplicates 24%
      wait 44
      duplicates 0%

      """
    expect run_command("random --seed 5 --failures 2 --replacements 0") == plain
    expect run_command("random --replacements 3").stdout.count("replace ") == 3
    expect run_command("random --replacements -1").exit_code == 2
  })
}

test "a seed gives the same random script, with its replacements" with scenarios {
  expect_report(
    "random --seed 5 --failures 2 --replacements 2",
    "",
    """
      wait 49
      cut B device
      replace B
      log Generator 4: greased
      log Valve 4: greased
      wait 29
      heal B device
      log Lifeboat 4: seal replaced
      log Lifeboat 2: seal replaced
      wait 5
      duplicates 24%
      replace B
      wait 44
      duplicates 0%

      """,
  )
}
