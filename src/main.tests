// These tests run the real main on a simulated machine.
import server/scenarios { CommandResult, becomes_true, run_command, start_command }

fn with_tool(scene: fn()) { scenarios.run(main, autostart: false, scene) }

test "a sweep prints a row for each size" with scenarios {
  with_tool(() => {
    expect run_command("sweep --slots 3 --steps 0") == CommandResult {
      stdout: """
        0 training steps, seed 1

        slots  memory  pairs/slot  colliding  finished  upright
            3    12 B         0.0          -        0%    1.3 s  ▌
            1     4 B         0.0          -        0%    1.3 s  ▌

        A pair is a tile and an action that the rider tried. It collides if it shares
        its slot. Upright is the mean of 100 test rides, which finish at 60 s.

        """,
    }
  })
}

test "the memory that's shown is the table's, at four bytes a slot" with scenarios {
  with_tool(() => {
    expect run_command("sweep --slots 1 --steps 300 --seed 1") == CommandResult {
      stdout: """
        300 training steps, seed 1

        slots  memory  pairs/slot  colliding  finished  upright
            1     4 B       239.0       100%        0%    1.3 s  ▌

        A pair is a tile and an action that the rider tried. It collides if it shares
        its slot. Upright is the mean of 100 test rides, which finish at 60 s.

        """,
    }

    expect run_command("sweep --slots 100 --steps 300 --seed 18446744073709551615")
      == CommandResult {
        stdout: """
          300 training steps, seed 18446744073709551615

          slots  memory  pairs/slot  colliding  finished  upright
            100   400 B         7.2       100%        0%    1.2 s  ▌
             50   200 B        15.7       100%        0%    0.9 s  ▍
             25   100 B        32.0       100%        0%    0.9 s  ▍
             12    48 B        46.2       100%        0%    1.7 s  ▋
              6    24 B        99.0       100%        0%    1.7 s  ▋
              3    12 B       178.3       100%        0%    2.2 s  ▊
              1     4 B       242.0       100%        0%    1.3 s  ▌

          A pair is a tile and an action that the rider tried. It collides if it shares
          its slot. Upright is the mean of 100 test rides, which finish at 60 s.

          """,
      }
  })
}

test "the largest table has 1,048,576 slots" with scenarios {
  with_tool(() => {
    expect run_command("sweep --slots 1048576 --steps 0 --seed 1") == CommandResult {
      stdout: """
        0 training steps, seed 1

            slots     memory  pairs/slot  colliding  finished  upright
        1,048,576    4.0 MiB         0.0          -        0%    1.3 s  ▌
          524,288    2.0 MiB         0.0          -        0%    1.3 s  ▌
          262,144    1.0 MiB         0.0          -        0%    1.3 s  ▌
          131,072  512.0 KiB         0.0          -        0%    1.3 s  ▌
           65,536  256.0 KiB         0.0          -        0%    1.3 s  ▌
           32,768  128.0 KiB         0.0          -        0%    1.3 s  ▌
           16,384   64.0 KiB         0.0          -        0%    1.3 s  ▌
            8,192   32.0 KiB         0.0          -        0%    1.3 s  ▌
            4,096   16.0 KiB         0.0          -        0%    1.3 s  ▌
            2,048    8.0 KiB         0.0          -        0%    1.3 s  ▌
            1,024    4.0 KiB         0.0          -        0%    1.3 s  ▌
              512    2.0 KiB         0.0          -        0%    1.3 s  ▌
              256    1.0 KiB         0.0          -        0%    1.3 s  ▌
              128      512 B         0.0          -        0%    1.3 s  ▌
               64      256 B         0.0          -        0%    1.3 s  ▌
               32      128 B         0.0          -        0%    1.3 s  ▌
               16       64 B         0.0          -        0%    1.3 s  ▌
                8       32 B         0.0          -        0%    1.3 s  ▌
                4       16 B         0.0          -        0%    1.3 s  ▌
                2        8 B         0.0          -        0%    1.3 s  ▌
                1        4 B         0.0          -        0%    1.3 s  ▌

        A pair is a tile and an action that the rider tried. It collides if it shares
        its slot. Upright is the mean of 100 test rides, which finish at 60 s.

        """,
    }
  })
}

test "a setting that's out of range is refused" with scenarios {
  option = each("--slots 0", "--slots 1048577", "--slots x", "--steps -1", "--seed -1")
  with_tool(() => {
    result = run_command("sweep {option}")
    expect result.exit_code == 2
      and result.stdout == ""
      and result.stderr.contains(option.cut(' ').0)
  })
}

test "the dial is the default, and ends with q or Ctrl-C" with scenarios {
  (key, exit_code) = each(("q", 0), ("\x03", 130))
  with_tool(() => {
    process = start_command("--slots 8 --steps 100", has_terminal: true)
    expect becomes_true(1s, () => process.terminal_output().contains("The median ride"))
    process.type_text(key)
    expect process.wait_for_exit(1s) == exit_code
  })
}

test "with no terminal, the dial points to sweep" with scenarios {
  with_tool(() => {
    result = run_command("dial")
    expect result.exit_code == 1 and result.stderr.contains("sweep")
  })
}
