// Whole work lists, as the command prints them.
import server/scenarios { CommandResult }
import ./command { run_on }
import ./helpers { log_of, slow_limits }

test "the list leaves out later lines, and marks what's overdue" with scenarios {
  rows = """
    2026-05-04 09:00,apply,A1:D3,salt
    2026-05-04 09:15,remove,A1:D2,
    2026-05-04 09:35,remove,A3:D3,
    2026-05-04 09:40,rinse,A1:D3,
    """
  stdout = """
    At 2026-05-04 09:30. Later lines left out: 2.

    Remove
    ! was due 2026-05-04 09:20, salt of line 2 (4 cells): A3:D3

    Rinse
      by 2026-05-04 09:45, salt of line 2 (8 cells): A1:D2

    Coat with lime
      after the work above (12 cells): A1:D3

    """
  expect run_on(slow_limits, log_of(rows), "--now '2026-05-04 09:30'")
    == CommandResult { exit_code: 1, stdout }
}

test "a rinse is owed from each cell's own removal, and doesn't count over a compress"
    with scenarios {
  rows = """
    2026-05-04 09:00,apply,A1:D2,salt
    2026-05-04 09:10,remove,A1:D1,
    2026-05-04 09:15,remove,A1:D2,
    2026-05-04 09:20,apply,D1:E2,pulp
    2026-05-04 09:45,rinse,C1:D2,
    """
  stdout = """
    At 2026-05-04 09:45. Later lines left out: 0.

    Remove
      by 2026-05-04 11:20, pulp of line 5 (4 cells): D1:E2

    Rinse
    ! was due 2026-05-04 09:40, salt of line 2 (3 cells): A1:B1, D1
        remove first (1 cell): D1
      by 2026-05-04 09:45, salt of line 2 (3 cells): A2:B2, D2
        remove first (1 cell): D2

    Coat with lime
      from 2026-05-06 09:10 (1 cell): C1
      from 2026-05-06 09:15 (1 cell): C2
      after the work above (8 cells): A1:B2, D1:E2

    """
  expect run_on(slow_limits, log_of(rows), "--now '2026-05-04 09:45'")
    == CommandResult { exit_code: 1, stdout }
}

test "a forgotten compress is still listed after a newer one comes off" with scenarios {
  rows = """
    2026-05-04 09:00,apply,A1:B1,salt
    2026-05-11 09:00,apply,B1:C1,salt
    2026-05-11 09:15,remove,B1:C1,
    2026-05-11 09:20,rinse,B1:C1,
    """
  stdout = """
    At 2026-05-11 09:30. Later lines left out: 0.

    Remove
    ! was due 2026-05-04 09:20, salt of line 2 (2 cells): A1:B1

    Rinse
      by 2026-05-11 09:45, salt of line 3 (1 cell): B1
        remove first (1 cell): B1

    Coat with lime
      from 2026-05-13 09:15 (1 cell): C1
      after the work above (2 cells): A1:B1

    """
  expect run_on(slow_limits, log_of(rows), "--now '2026-05-11 09:30'")
    == CommandResult { exit_code: 1, stdout }
}

test "times are given in the offset that was asked for" with scenarios {
  rows = """
    2026-03-29 01:50+01:00,apply,A1:B1,salt
    2026-03-29 00:10+01:00,apply,C1,pulp
    2026-03-29 03:02:30+02:00,remove,A1,
    """
  stdout = """
    At 2026-03-29 03:05+02:00. Later lines left out: 0.

    Remove
      by 2026-03-29 03:10+02:00, salt of line 2 (1 cell): B1
      by 2026-03-29 03:10+02:00, pulp of line 3 (1 cell): C1

    Rinse
      by 2026-03-29 03:32:30+02:00, salt of line 2 (1 cell): A1

    Coat with lime
      after the work above (3 cells): A1:C1

    """
  expect run_on(slow_limits, log_of(rows), "--now '2026-03-29 03:05+02:00'")
    == CommandResult { exit_code: 1, stdout }
}

test "each coat has a section, and an old flag doesn't hold it back" with scenarios {
  rows = """
    2026-05-01 09:00,apply,A1:C1,salt
    2026-05-01 09:45,remove,A1:C1,
    2026-05-01 09:50,rinse,A1:B1,
    2026-05-04 10:00,coat,B1:E1,lime
    2026-05-05 10:00,coat,E1:F1,lime
    2026-05-06 08:00,coat,G1,barium
    """
  stdout = """
    At 2026-05-06 10:00. Later lines left out: 0.

    Remove
      nothing

    Rinse
      nothing

    Coat with lime
      now (5 cells): A1:D1, F1
      from 2026-05-09 08:00 (1 cell): G1
      no more (1 cell): E1

    Coat with barium
      now (6 cells): A1:F1
      no more (1 cell): G1

    """
  expect run_on("{slow_limits}\nbarium,coat,,,3d,1", log_of(rows), "--now '2026-05-06 10:00'")
    == CommandResult { stdout }
}

test "a later line still has to be valid" with scenarios {
  rows = "2026-05-04 09:00,apply,A1,salt\n2026-05-09 09:00,coat,A1,varnish"
  stderr = "patches: log.csv:3: the limits have no coat called \"varnish\"\n"
  expect run_on(slow_limits, log_of(rows), "--now '2026-05-04 09:10'")
    == CommandResult { exit_code: 2, stderr }
}

test "--all is refused with --now" with scenarios {
  ran = run_on(slow_limits, log_of(""), "--all --now '2026-05-04 09:10'")
  expect ran.exit_code == 2 and ran.stdout == ""
  expect ran.stderr.contains("--all can't be used with --now")
}

test "an item's cells wrap under its first, whatever its material is called" with scenarios {
  rows = "2026-05-04 09:00,apply,A1:E1,pâte\u{1b}\n2026-05-04 09:05,remove,B1\n2026-05-04 09:05,remove,D1"
  limits = "{slow_limits}\npâte\u{1b},compress,1h,none,1d,1"
  ran = run_on(limits, log_of(rows), "--now '2026-05-04 09:10' -w 57")
  expect ran.stdout.contains("""
    Remove
      by 2026-05-04 10:00, pâte\u{fffd} of line 2 (3 cells): A1, C1,
                                                      E1

    """)
}

test "a log with no entries takes either kind of time, and has nothing to do" with scenarios {
  now = each("2026-05-04 09:00", "2026-05-04 09:00+02:00")
  stdout = "At {now}. Later lines left out: 0.\n"
    + "\nRemove\n  nothing\n\nRinse\n  nothing\n\nCoat with lime\n  nothing\n"
  expect run_on(slow_limits, log_of(""), "--now '{now}'") == CommandResult { stdout }
}

test "a fraction of a second in a limit is rounded to the safe side" with scenarios {
  limits = "{slow_limits}\ngel,compress,1.9s,2.9s,3.1s,1\nmist,rinse,,,3.05s"
  rows = """
    2026-05-04 09:00,apply,A1:C1,gel
    2026-05-04 09:00:01,remove,B1:C1
    2026-05-04 09:00:01,rinse,C1:D1,mist
    """
  stdout = """
    At 2026-05-04 09:00:01. Later lines left out: 0.

    Remove
      by 2026-05-04 09:00:01, gel of line 2 (1 cell): A1

    Rinse
      by 2026-05-04 09:00:03, gel of line 2 (1 cell): B1

    Coat with lime
      from 2026-05-04 09:00:05 (2 cells): C1:D1
      after the work above (2 cells): A1:B1

    """
  expect run_on(limits, log_of(rows), "--now '2026-05-04 09:00:01'")
    == CommandResult { exit_code: 1, stdout }
}

test "--at lists just its own cells, and those that no work has reached" with scenarios {
  rows = """
    2026-05-04 09:00,apply,A1:D2,pulp
    2026-05-04 10:30,remove,B1:E2,
    2026-05-05 09:00,apply,F1:F3,salt
    """
  stdout = """
    At 2026-05-04 12:00. Later lines left out: 1.

    Remove
      nothing

    Rinse
      nothing

    Coat with lime
      now (1 cell): E2
      from 2026-05-05 10:30 (2 cells): C2:D2
      untreated (5 cells): F2, C3:F3

    """
  expect run_on(slow_limits, log_of(rows), "--now '2026-05-04 12:00' --at C2:F3")
    == CommandResult { stdout }
}

test "--at may be far too large to visit each cell" with scenarios {
  rows = """
    2026-05-04 09:00,apply,B2,salt
    """
  stdout = """
    At 2026-05-04 09:00. Later lines left out: 0.

    Remove
      by 2026-05-04 09:20, salt of line 2 (1 cell): B2

    Rinse
      nothing

    Coat with lime
      after the work above (1 cell): B2
      untreated (38171582664672856182841733532713 cells): A1:ZZZZZZZZZZZ1, A2, C2:ZZZZZZZZZZZ2,
                                                          A3:ZZZZZZZZZZZ9999999999999999

    """
  expect run_on(
    slow_limits,
    log_of(rows),
    "--now '2026-05-04 09:00' --at A1:ZZZZZZZZZZZ9999999999999999",
  ) == CommandResult { exit_code: 1, stdout }
}

test "a wall that may be wet from a compress that wasn't logged isn't offered for a coat"
    with scenarios {
  rows = """
    2026-05-01 09:00,rinse,A1:C1,
    2026-05-04 11:00,remove,B1:C1,
    """
  stdout = """
    At 2026-05-04 11:05. Later lines left out: 0.

    Remove
      nothing

    Rinse
      nothing

    Check
    ! removal of line 3 lifts nothing (2 cells): B1:C1

    Coat with lime
      now (1 cell): A1
      after the work above (2 cells): B1:C1

    """
  expect run_on(slow_limits, log_of(rows), "--now '2026-05-04 11:05'")
    == CommandResult { exit_code: 1, stdout }
}

test "--at trims the stray removals, but doesn't make any" with scenarios {
  rows = """
    2026-05-01 09:00,coat,D1,lime
    2026-05-02 09:00,coat,D1,lime
    2026-05-04 09:00,apply,A1,pulp
    2026-05-04 10:00,remove,A1:B1,
    2026-05-04 11:00,remove,D1:F1,
    2026-05-04 10:30,remove,C1:D1,salt
    2026-05-04 11:10,remove,H1,
    2026-05-04 13:00,remove,B1,
    """
  stdout = """
    At 2026-05-04 12:00. Later lines left out: 1.

    Remove
      nothing

    Rinse
      nothing

    Check
    ! removal of line 7 lifts nothing (2 cells): C1:D1
    ! removal of line 6 lifts nothing (2 cells): D1:E1

    Coat with lime
      now (1 cell): B1
      after the work above (2 cells): C1, E1
      no more (1 cell): D1

    """
  expect run_on(slow_limits, log_of(rows), "--now '2026-05-04 12:00' --at B1:E1")
    == CommandResult { exit_code: 1, stdout }
}

test "a rinse says where a compress has to come off first" with scenarios {
  rows = """
    2026-05-04 09:00,apply,A1:C1,salt
    2026-05-04 09:15,remove,A1:C1,
    2026-05-04 09:20,apply,B1:D1,pulp
    2026-05-04 09:25,remove,C1,pulp
    """
  stdout = """
    At 2026-05-04 09:30. Later lines left out: 0.

    Remove
      by 2026-05-04 11:20, pulp of line 4 (2 cells): B1, D1

    Rinse
      by 2026-05-04 09:45, salt of line 2 (3 cells): A1:C1
        remove first (1 cell): B1

    Coat with lime
      after the work above (4 cells): A1:D1

    """
  expect run_on(slow_limits, log_of(rows), "--now '2026-05-04 09:30'")
    == CommandResult { exit_code: 1, stdout }
}

test "the cells to uncover wrap like an item's" with scenarios {
  rows = """
    2026-05-04 09:00,apply,A1:E1,salt
    2026-05-04 09:15,remove,A1:E1,
    2026-05-04 09:20,apply,A1:E1,pulp
    2026-05-04 09:25,remove,B1,
    2026-05-04 09:25,remove,D1,
    """
  expect run_on(slow_limits, log_of(rows), "--now '2026-05-04 09:30' -w 36").stdout.contains("""
    (5 cells): A1:E1
        remove first (3 cells): A1, C1,
                                E1

    """)
}
