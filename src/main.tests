// These tests run the real main on a simulated machine.
import server/scenarios { CommandResult, becomes_true, run_command, start_command }

fn with_tool(scene: fn()) { scenarios.run(main, autostart: false, scene) }

test "a sweep prints a row for each size" with scenarios {
  with_tool(() => {
    expect run_command("sweep --slots 3 --steps 0") == CommandResult {
      stdout: """
        0 training steps, seed 1

        slots  memory  pairs/slot  colliding  finished  upright
            3    12 B         0.0          -        0%    1.3 s  ▌
            1     4 B         0.0          -        0%    1.3 s  ▌

        A pair is a tile and an action that the rider tried. It collides if it shares
        its slot. Upright is the mean of 100 test rides, which finish at 60 s.

        """,
    }
  })
}

test "a setting that's out of range is refused" with scenarios {
  option = each("--slots 0", "--slots 1048577", "--slots x", "--steps -1", "--seed -1")
  with_tool(() => {
    result = run_command("sweep {option}")
    expect result.exit_code == 2
      and result.stdout == ""
      and result.stderr.contains(option.cut(' ').0)
  })
}

test "the dial is the default, and ends with q or Ctrl-C" with scenarios {
  (key, exit_code) = each(("q", 0), ("\x03", 130))
  with_tool(() => {
    process = start_command("--slots 8 --steps 100", has_terminal: true)
    expect becomes_true(1s, () => process.terminal_output().contains("The median ride"))
    process.type_text(key)
    expect process.wait_for_exit(1s) == exit_code
  })
}

test "with no terminal, the dial points to sweep" with scenarios {
  with_tool(() => {
    result = run_command("dial")
    expect result.exit_code == 1 and result.stderr.contains("sweep")
  })
}
