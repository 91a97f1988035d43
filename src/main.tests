// These tests run the real main on a simulated machine.
import server/scenarios { CommandResult, becomes_true, run_command, start_command }

fn with_tool(scene: fn()) { scenarios.run(main, autostart: false, scene) }

// The command succeeds, and prints just these lines.
fn expect_output(command_line: Str, lines: Str) {
  with_tool(() => {
    expect run_command(command_line) == CommandResult { stdout: "{lines}\n" }
  })
}

// The command prints this heading and table, and then the footer that every sweep has.
fn expect_sweep(command_line: Str, results: Str) {
  expect_output(command_line, """
    {results}

    A pair is a tile and an action that the rider tried. It collides if it shares
    its slot. Upright is the mean of 100 test rides, which finish at 60 s.
    """)
}

// The command prints nothing, and the first line of its complaint names the option.
fn expect_refused(command_line: Str, option: Str) {
  with_tool(() => {
    result = run_command(command_line)
    expect result.exit_code == 2 and result.stdout == ""
    expect result.stderr.lines()[0].contains(option.cut(' ').0)
  })
}

// ---- Options ----

test "a setting that's out of range is refused" with scenarios {
  option = each(
    "--slots 0",
    "--slots 1048577",
    "--slots x",
    "--steps -1",
    "--seed -1",
    "--seed 18446744073709551616",
  )
  expect_refused("{each("sweep", "enough")} {option}", option)
}

test "--steps stops where Right does, at 2 to the 56th" with scenarios {
  expect_refused("dial --steps 72057594037927937", "--steps")
}

test "enough refuses a bad value for an option of its own, and names the option" with scenarios {
  for option in ["--riders", "--goal"] {
    for value in ["0", "101", "-1", "2.5", "x"] {
      expect_refused("enough {option} {value}", option)
    }
  }

  expect_refused("enough --goal", "--goal")
}

test "the dial and the sweep refuse enough's options, even at their defaults" with scenarios {
  option = each("--riders 3", "--riders 5", "--goal 90", "--csv")
  expect_refused(option, option)
  for command in ["dial", "sweep"] {
    expect_refused("{command} {option}", option)
    expect_refused("{option} {command}", option)
  }
}

test "enough's options may come before it, as the others may" with scenarios {
  with_tool(() => {
    result = run_command("--slots 1 --steps 0 --riders 2 --goal 1 enough")
    expect result.stdout.starts_with("0 training steps, seed 1, 2 riders, goal 1%\n")
  })

  expect_output(
    "--slots 40 --steps 3000 --seed 9 --riders 3 --goal 40 enough",
    """
      3,000 training steps, seed 9, 3 riders, goal 40%

       slots     memory  colliding  worst  upright   best  kept
      98,304  384.0 KiB         0%  4.6 s    5.5 s  6.1 s  100%  collision-free
          40      160 B       100%  1.5 s    2.0 s  2.6 s   36%  misses

      Not enough: 40 slots (160 B)
      Even the collision-free riders average under 30 s, so try more --steps.
      """,
  )
}

// ---- The dial ----

test "the dial is the default, and ends with q or Ctrl-C" with scenarios {
  (key, exit_code) = each(("q", 0), ("\x03", 130))
  with_tool(() => {
    process = start_command("--slots 8 --steps 100", has_terminal: true)
    expect becomes_true(1s, () => process.terminal_output().contains("The median ride"))
    process.type_text(key)
    expect process.wait_for_exit(1s) == exit_code
  })
}

test "with no terminal, the dial points to sweep" with scenarios {
  command_line = each("dial", "--slots 8 --steps 100")
  with_tool(() => {
    result = run_command(command_line)
    expect result.exit_code == 1 and result.stdout == "" and result.stderr.contains("sweep")
  })
}

// ---- sweep ----

test "a sweep prints a row for each size" with scenarios {
  expect_sweep(
    "sweep --slots 3 --steps 0",
    """
      0 training steps, seed 1

      slots  memory  pairs/slot  colliding  finished  upright
          3    12 B         0.0          -        0%    1.3 s  ▌
          1     4 B         0.0          -        0%    1.3 s  ▌
      """,
  )
}

test "the memory that's shown is the table's, at four bytes a slot" with scenarios {
  expect_sweep(
    "sweep --slots 1 --steps 300 --seed 1",
    """
      300 training steps, seed 1

      slots  memory  pairs/slot  colliding  finished  upright
          1     4 B       239.0       100%        0%    1.3 s  ▌
      """,
  )

  expect_sweep(
    "sweep --slots 100 --steps 300 --seed 18446744073709551615",
    """
      300 training steps, seed 18446744073709551615

      slots  memory  pairs/slot  colliding  finished  upright
        100   400 B         7.2       100%        0%    1.2 s  ▌
         50   200 B        15.7       100%        0%    0.9 s  ▍
         25   100 B        32.0       100%        0%    0.9 s  ▍
         12    48 B        46.2       100%        0%    1.7 s  ▋
          6    24 B        99.0       100%        0%    1.7 s  ▋
          3    12 B       178.3       100%        0%    2.2 s  ▊
          1     4 B       242.0       100%        0%    1.3 s  ▌
      """,
  )
}

test "a sweep's heading says 1 training step" with scenarios {
  expect_sweep(
    "sweep --slots 2 --steps 1",
    """
      1 training step, seed 1

      slots  memory  pairs/slot  colliding  finished  upright
          2     8 B         4.0       100%        0%    1.3 s  ▌
          1     4 B         8.0       100%        0%    1.3 s  ▌
      """,
  )
}

test "a sweep can train for just two steps" with scenarios {
  expect_sweep(
    "sweep --slots 3 --steps 2 --seed 1",
    """
      2 training steps, seed 1

      slots  memory  pairs/slot  colliding  finished  upright
          3    12 B         3.0       100%        0%    1.3 s  ▌
          1     4 B         9.0       100%        0%    1.3 s  ▌
      """,
  )
}

test "a sweep rounds each half down, and its seed can be 0" with scenarios {
  expect_sweep(
    "sweep --slots 511 --steps 40000 --seed 0",
    """
      40,000 training steps, seed 0

      slots   memory  pairs/slot  colliding  finished  upright
        511  2.0 KiB        17.0       100%        0%    4.6 s  █▋
        255   1020 B        35.1       100%        0%    3.5 s  █▎
        127    508 B        63.6       100%        0%    3.5 s  █▎
         63    252 B       133.9       100%        0%    2.1 s  ▊
         31    124 B       216.6       100%        0%    1.4 s  ▌
         15     60 B       483.7       100%        0%    1.8 s  ▋
          7     28 B      1148.3       100%        0%    1.6 s  ▋
          3     12 B      2502.7       100%        0%    2.4 s  ▉
          1      4 B      1471.0       100%        0%    1.4 s  ▌
      """,
  )
}

test "the largest table has 1,048,576 slots" with scenarios {
  expect_sweep(
    "sweep --slots 1048576 --steps 0 --seed 1",
    """
      0 training steps, seed 1

          slots     memory  pairs/slot  colliding  finished  upright
      1,048,576    4.0 MiB         0.0          -        0%    1.3 s  ▌
        524,288    2.0 MiB         0.0          -        0%    1.3 s  ▌
        262,144    1.0 MiB         0.0          -        0%    1.3 s  ▌
        131,072  512.0 KiB         0.0          -        0%    1.3 s  ▌
         65,536  256.0 KiB         0.0          -        0%    1.3 s  ▌
         32,768  128.0 KiB         0.0          -        0%    1.3 s  ▌
         16,384   64.0 KiB         0.0          -        0%    1.3 s  ▌
          8,192   32.0 KiB         0.0          -        0%    1.3 s  ▌
          4,096   16.0 KiB         0.0          -        0%    1.3 s  ▌
          2,048    8.0 KiB         0.0          -        0%    1.3 s  ▌
          1,024    4.0 KiB         0.0          -        0%    1.3 s  ▌
            512    2.0 KiB         0.0          -        0%    1.3 s  ▌
            256    1.0 KiB         0.0          -        0%    1.3 s  ▌
            128      512 B         0.0          -        0%    1.3 s  ▌
             64      256 B         0.0          -        0%    1.3 s  ▌
             32      128 B         0.0          -        0%    1.3 s  ▌
             16       64 B         0.0          -        0%    1.3 s  ▌
              8       32 B         0.0          -        0%    1.3 s  ▌
              4       16 B         0.0          -        0%    1.3 s  ▌
              2        8 B         0.0          -        0%    1.3 s  ▌
              1        4 B         0.0          -        0%    1.3 s  ▌
      """,
  )
}

// ---- enough ----

test "with no training, one slot is enough" with scenarios {
  expect_output(
    "enough --slots 5 --steps 0 --riders 1 --goal 100",
    """
      0 training steps, seed 1, 1 rider, goal 100%

       slots     memory  colliding  worst  upright   best  kept
      98,304  384.0 KiB          -  1.3 s    1.3 s  1.3 s  100%  collision-free
           5       20 B          -  1.3 s    1.3 s  1.3 s  100%  meets
           2        8 B          -  1.3 s    1.3 s  1.3 s  100%  meets
           1        4 B          -  1.3 s    1.3 s  1.3 s  100%  meets

      Enough: 1 slot (4 B)
      A size that isn't shown may miss the goal, even if it's larger.
      Even the collision-free riders average under 30 s, so try more --steps.
      """,
  )
}

test "enough's heading says 1 training step" with scenarios {
  expect_output(
    "enough --slots 2 --steps 1 --riders 1",
    """
      1 training step, seed 1, 1 rider, goal 90%

       slots     memory  colliding  worst  upright   best  kept
      98,304  384.0 KiB         0%  1.3 s    1.3 s  1.3 s  100%  collision-free
           2        8 B       100%  1.3 s    1.3 s  1.3 s  100%  meets
           1        4 B       100%  1.3 s    1.3 s  1.3 s  100%  meets

      Enough: 1 slot (4 B)
      A size that isn't shown may miss the goal, even if it's larger.
      Even the collision-free riders average under 30 s, so try more --steps.
      """,
  )
}

test "enough tries each size in a narrow gap once" with scenarios {
  expect_output(
    "enough --slots 13 --steps 20000 --seed 26 --riders 2 --goal 15",
    """
      20,000 training steps, seed 26, 2 riders, goal 15%

       slots     memory  colliding  worst  upright    best  kept
      98,304  384.0 KiB         0%  9.4 s   10.8 s  12.2 s  100%  collision-free
          13       52 B       100%  2.0 s    2.1 s   2.1 s   18%  meets
           6       24 B       100%  1.7 s    1.9 s   2.2 s   17%  meets
           5       20 B       100%  1.7 s    1.7 s   1.8 s   16%  meets
           4       16 B       100%  1.6 s    1.6 s   1.7 s   15%  meets
           3       12 B       100%  1.0 s    1.5 s   2.1 s   14%  misses

      Enough: 4 slots (16 B)
      A size that isn't shown may miss the goal, even if it's larger.
      Even the collision-free riders average under 30 s, so try more --steps.
      """,
  )
}

test "a size can keep more than 100%, and every eighth can meet the goal" with scenarios {
  expect_output(
    "enough --slots 1000003 --steps 30000 --seed 14 --riders 2 --goal 72",
    """
      30,000 training steps, seed 14, 2 riders, goal 72%

          slots     memory  colliding   worst  upright    best  kept
         98,304  384.0 KiB         0%  11.8 s   19.5 s  27.2 s  100%  collision-free
      1,000,003    3.8 MiB         0%  17.4 s   17.4 s  17.5 s   89%  meets
        937,502    3.6 MiB         0%  19.8 s   21.2 s  22.6 s  108%  meets
        875,002    3.3 MiB         0%  15.6 s   17.5 s  19.4 s   89%  meets
        812,502    3.1 MiB         0%  18.3 s   20.1 s  21.9 s  103%  meets
        750,002    2.9 MiB         0%  14.1 s   15.5 s  16.9 s   79%  meets
        687,501    2.6 MiB         0%  20.6 s   21.0 s  21.4 s  107%  meets
        625,001    2.4 MiB         0%  11.8 s   14.7 s  17.7 s   75%  meets
        562,501    2.1 MiB         1%  10.4 s   14.2 s  18.0 s   72%  meets
        500,001    1.9 MiB         1%  11.0 s   11.5 s  12.1 s   59%  misses

      Enough: 562,501 slots (2.1 MiB)
      A size that isn't shown may miss the goal, even if it's larger.
      Even the collision-free riders average under 30 s, so try more --steps.
      """,
  )
}

test "if the first size misses, it's not enough" with scenarios {
  expect_output(
    "enough --steps 200000 --riders 2",
    """
      200,000 training steps, seed 1, 2 riders, goal 90%

       slots     memory  colliding   worst  upright    best  kept
      98,304  384.0 KiB         0%  49.5 s   54.3 s  59.0 s  100%  collision-free
      65,536  256.0 KiB        20%  34.3 s   40.5 s  46.7 s   74%  misses

      Not enough: 65,536 slots (256.0 KiB)
      """,
  )
}

test "the size called enough comes with a warning about those that aren't shown" with scenarios {
  expect_output(
    "enough --slots 1 --steps 50000 --goal 1",
    """
      50,000 training steps, seed 1, 5 riders, goal 1%

       slots     memory  colliding   worst  upright    best  kept
      98,304  384.0 KiB         0%  19.1 s   31.4 s  41.3 s  100%  collision-free
           1        4 B       100%   1.3 s    1.3 s   1.4 s    4%  meets

      Enough: 1 slot (4 B)
      A size that isn't shown may miss the goal, even if it's larger.
      """,
  )
}

test "if no rider has learned to ride, it asks for more steps after Enough" with scenarios {
  expect_output(
    "enough --steps 100",
    """
      100 training steps, seed 1, 5 riders, goal 90%

       slots     memory  colliding  worst  upright   best  kept
      98,304  384.0 KiB         0%  1.6 s    1.8 s  2.1 s  100%  collision-free
      65,536  256.0 KiB         0%  1.4 s    1.7 s  1.9 s   91%  meets
      32,768  128.0 KiB         0%  1.4 s    1.7 s  1.9 s   94%  meets
      16,384   64.0 KiB         0%  1.4 s    1.7 s  1.8 s   92%  meets
       8,192   32.0 KiB         0%  1.3 s    1.7 s  1.9 s   90%  meets
       4,096   16.0 KiB         2%  1.2 s    1.7 s  2.4 s   94%  meets
       2,048    8.0 KiB         7%  1.3 s    2.0 s  2.5 s  107%  meets
       1,920    7.5 KiB         8%  1.0 s    1.3 s  1.8 s   71%  misses
       1,024    4.0 KiB        18%  1.1 s    1.4 s  2.0 s   76%  misses

      Enough: 2,048 slots (8.0 KiB)
      A size that isn't shown may miss the goal, even if it's larger.
      Even the collision-free riders average under 30 s, so try more --steps.
      """,
  )
}

test "it asks for more steps after Not enough too" with scenarios {
  expect_output(
    "enough --steps 10000",
    """
      10,000 training steps, seed 1, 5 riders, goal 90%

       slots     memory  colliding  worst  upright    best  kept
      98,304  384.0 KiB         0%  6.4 s   12.0 s  25.1 s  100%  collision-free
      65,536  256.0 KiB         7%  5.1 s    6.1 s   7.2 s   50%  misses

      Not enough: 65,536 slots (256.0 KiB)
      Even the collision-free riders average under 30 s, so try more --steps.
      """,
  )
}

test "it asks for more steps if the mean only rounds to 30 s" with scenarios {
  expect_output(
    "enough --slots 1 --steps 50000 --seed 568 --riders 1",
    """
      50,000 training steps, seed 568, 1 rider, goal 90%

       slots     memory  colliding   worst  upright    best  kept
      98,304  384.0 KiB         0%  30.0 s   30.0 s  30.0 s  100%  collision-free
           1        4 B       100%   1.4 s    1.4 s   1.4 s    4%  misses

      Not enough: 1 slot (4 B)
      Even the collision-free riders average under 30 s, so try more --steps.
      """,
  )
}

test "--csv has a line for each rider, and hashes even 98,304 slots" with scenarios {
  expect_output(
    "enough --slots 98304 --steps 100000 --seed 18446744073709551615 --riders 2 --goal 50 --csv",
    """
      table,slots,seed,pairs,colliding_pairs,finished_rides,steps_upright
      free,98304,18446744073709551615,12638,0,53,95442
      free,98304,0,13838,0,6,43590
      hashed,98304,18446744073709551615,13826,1443,54,85359
      hashed,98304,0,17164,2176,2,26669
      hashed,92160,18446744073709551615,18207,2640,0,33093
      hashed,92160,0,17292,2445,0,21964
      hashed,49152,18446744073709551615,17341,4403,1,33179
      hashed,49152,0,16576,4103,1,30807
      """,
  )
}

test "--csv shows a first size that misses, and no other" with scenarios {
  expect_output(
    "enough --slots 1000 --steps 100000 --seed 4 --riders 3 --csv",
    """
      table,slots,seed,pairs,colliding_pairs,finished_rides,steps_upright
      free,98304,4,11439,0,52,91611
      free,98304,5,12807,0,51,93685
      free,98304,6,12367,0,37,85751
      hashed,1000,4,11446,11446,0,14786
      hashed,1000,5,10909,10909,0,14947
      hashed,1000,6,12097,12097,0,18850
      """,
  )
}

test "--csv has no warning and no advice" with scenarios {
  expect_output(
    "enough --slots 2 --steps 1 --riders 1 --csv",
    """
      table,slots,seed,pairs,colliding_pairs,finished_rides,steps_upright
      free,98304,1,8,0,0,2533
      hashed,2,1,8,8,0,2533
      hashed,1,1,8,8,0,2533
      """,
  )
}
