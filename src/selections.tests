// Whole reports with --since or --at, as the command prints them.
import server/scenarios { CommandResult }
import ./command { run_on }
import ./helpers { log_of, partial_removal, quick_limits, slow_limits }

const two_days = """
  2026-05-04 09:00,apply,A1:C2,salt
  2026-05-04 09:30,remove,A1:C2,
  2026-05-04 09:40,rinse,A1:B2,
  2026-05-05 09:00,apply,D1:F2,salt
  2026-05-05 09:15,remove,D1:F2,
  2026-05-05 09:25,rinse,D1:E2,
  """

const early_coat = """
  2026-05-04 09:00,apply,A1:D1,salt
  2026-05-04 09:25,remove,A1:D1,
  2026-05-04 09:40,rinse,A1:D1,
  2026-05-05 14:00,coat,C1:E1,lime
  """

const clock_change = """
  2026-03-28 16:00+01:00,coat,A1:B1,lime
  2026-03-29 09:59+02:00,coat,A1,lime
  2026-03-29 10:00+02:00,coat,B1,lime
  """

test "old regions keep their numbers, and lose their flags" with scenarios {
  stdout = """
    Since 2026-05-05 00:00. Flagged regions left out: 2.
    12 cells treated, in 4 regions, with 1 flagged.
      missed rinse   2 cells in region 4

        A    B    C    D    E    F
      ┌─────────┬────┬─────────┬────┐
    1 │ 1    1  │ 2  │ 3    3  │ 4! │
      │         │    │         │    │
    2 │ 1    1  │ 2  │ 3    3  │ 4! │
      └─────────┴────┴─────────┴────┘
    Numbers are regions. ! is flagged, and . is untreated.

    Region 4! (2 cells): F1:F2
      line 5  2026-05-05 09:00  apply salt
        ! missed rinse: no rinse reached the wall here after its removal
      line 6  2026-05-05 09:15  remove salt of line 5 after 15m

    """
  expect run_on(slow_limits, log_of(two_days), "--since '2026-05-05 00:00'")
    == CommandResult { exit_code: 1, stdout }
}

test "--all adds the histories of recent regions, and no others" with scenarios {
  stdout = """
    Since 2026-05-05 09:25. Flagged regions left out: 3.
    12 cells treated, in 4 regions, with 0 flagged.

        A   B   C   D   E   F
      ┌───────┬───┬───────┬───┐
    1 │ 1   1 │ 2 │ 3   3 │ 4 │
      │       │   │       │   │
    2 │ 1   1 │ 2 │ 3   3 │ 4 │
      └───────┴───┴───────┴───┘
    Numbers are regions. ! is flagged, and . is untreated.

    Region 3 (4 cells): D1:E2
      line 5  2026-05-05 09:00  apply salt
      line 6  2026-05-05 09:15  remove salt of line 5 after 15m
      line 7  2026-05-05 09:25  rinse with water

    """
  expect run_on(slow_limits, log_of(two_days), "--since '2026-05-05 09:25' --all")
    == CommandResult { stdout }
}

test "a line at the very time makes a region recent, with its old flags too" with scenarios {
  stdout = """
    Since 2026-05-05 14:00. Flagged regions left out: 1.
    5 cells treated, in 3 regions, with 1 flagged.
      long contact   2 cells in region 2
      too soon       2 cells in region 2

        A    B    C    D    E
      ┌─────────┬─────────┬────┐
    1 │ 1    1  │ 2!   2! │ 3  │
      └─────────┴─────────┴────┘
    Numbers are regions. ! is flagged, and . is untreated.

    Region 2! (2 cells): C1:D1
      line 2  2026-05-04 09:00  apply salt
        ! long contact: on for 25m, and the limit is 20m
      line 3  2026-05-04 09:25  remove salt of line 2 after 25m
      line 4  2026-05-04 09:40  rinse with water
      line 5  2026-05-05 14:00  coat with lime
        ! too soon: dried for 1d 4h 35m after line 3, and needed 2d

    """
  expect run_on(slow_limits, log_of(early_coat), "--since '2026-05-05 14:00'")
    == CommandResult { exit_code: 1, stdout }
}

test "a line just before the time doesn't, and old flags don't set the exit code" with scenarios {
  stdout = """
    Since 2026-05-05 14:00:01. Flagged regions left out: 2.
    5 cells treated, in 3 regions, with 0 flagged.

        A   B   C   D   E
      ┌───────┬───────┬───┐
    1 │ 1   1 │ 2   2 │ 3 │
      └───────┴───────┴───┘
    Numbers are regions. ! is flagged, and . is untreated.

    """
  expect run_on(slow_limits, log_of(early_coat), "--since '2026-05-05 14:00:01'")
    == CommandResult { stdout }
}

test "the count is given even if nothing is left out" with scenarios {
  stdout = """
    Since 2026-05-01 08:00. Flagged regions left out: 0.
    5 cells treated, in 3 regions, with 2 flagged.
      long contact   4 cells in regions 1, 2
      too soon       2 cells in region 2

        A    B    C    D    E
      ┌─────────┬─────────┬────┐
    1 │ 1!   1! │ 2!   2! │ 3  │
      └─────────┴─────────┴────┘
    Numbers are regions. ! is flagged, and . is untreated.

    Region 1! (2 cells): A1:B1
      line 2  2026-05-04 09:00  apply salt
        ! long contact: on for 25m, and the limit is 20m
      line 3  2026-05-04 09:25  remove salt of line 2 after 25m
      line 4  2026-05-04 09:40  rinse with water

    Region 2! (2 cells): C1:D1
      line 2  2026-05-04 09:00  apply salt
        ! long contact: on for 25m, and the limit is 20m
      line 3  2026-05-04 09:25  remove salt of line 2 after 25m
      line 4  2026-05-04 09:40  rinse with water
      line 5  2026-05-05 14:00  coat with lime
        ! too soon: dried for 1d 4h 35m after line 3, and needed 2d

    """
  expect run_on(slow_limits, log_of(early_coat), "--since '2026-05-01 08:00'")
    == CommandResult { exit_code: 1, stdout }
}

test "times are compared as moments, whatever their offsets" with scenarios {
  stdout = """
    Since 2026-03-29 09:00+01:00. Flagged regions left out: 1.
    2 cells treated, in 2 regions, with 1 flagged.
      too soon       1 cell in region 2

        A    B
      ┌────┬────┐
    1 │ 1  │ 2! │
      └────┴────┘
    Numbers are regions. ! is flagged, and . is untreated.

    Region 2! (1 cell): B1
      line 2  2026-03-28 16:00+01:00  coat with lime
      line 4  2026-03-29 10:00+02:00  coat with lime
        ! too soon: dried for 17h after line 2, and needed 1d

    """
  expect run_on(slow_limits, log_of(clock_change), "--since '2026-03-29 09:00+01:00'")
    == CommandResult { exit_code: 1, stdout }
}

test "a compress with no removal is flagged however old it is, until that's logged" with scenarios {
  rows = """
    2026-05-04 09:00,apply,A1:B1,salt
    2026-05-04 09:30,remove,A1,
    2026-05-04 12:00,coat,B1,lime
    """
  stdout = """
    Since 2026-06-01 00:00. Flagged regions left out: 1.
    2 cells treated, in 2 regions, with 1 flagged.
      no removal     1 cell in region 2
      too soon       1 cell in region 2

        A    B
      ┌────┬────┐
    1 │ 1  │ 2! │
      └────┴────┘
    Numbers are regions. ! is flagged, and . is untreated.

    Region 2! (1 cell): B1
      line 2  2026-05-04 09:00  apply salt
        ! no removal: none is recorded here, so the contact time is unknown
      line 4  2026-05-04 12:00  coat with lime
        ! too soon: the compress of line 2 hadn't been removed

    """
  expect run_on(slow_limits, log_of(rows), "--since '2026-06-01 00:00'")
    == CommandResult { exit_code: 1, stdout }

  mended =
    run_on(slow_limits, log_of("{rows}\n2026-05-04 09:30,remove,B1,"), "--since '2026-06-01 00:00'")
  expect mended.exit_code == 0 and mended.stdout.contains("Flagged regions left out: 2.\n")
}

test "the time is printed as a work list's is, even for a log with no entries" with scenarios {
  (written, printed) = each(
    ("2026-5-5T7:00:00", "2026-05-05 07:00"),
    ("2026-05-05 03:00Z", "2026-05-05 03:00+00:00"),
    ("2026-05-05 03:00:00-05:00", "2026-05-05 03:00-05:00"),
  )
  stdout = "Since {printed}. Flagged regions left out: 0.\n"
    + "0 cells treated, in 0 regions, with 0 flagged.\n"
  expect run_on(slow_limits, log_of(""), "--since '{written}'") == CommandResult { stdout }
}

test "an old line still has to be valid" with scenarios {
  stderr = "patches: log.csv:2: the limits have no coat called \"varnish\"\n"
  expect run_on(
    slow_limits,
    log_of("2026-05-01 09:00,coat,A1,varnish\n{two_days}"),
    "--since '2026-05-05 00:00'",
  ) == CommandResult { exit_code: 2, stderr }
}

test "--since is refused with --now or --at" with scenarios {
  (option, value) = each(("--now", "2026-05-05 10:00"), ("--at", "A1"))
  ran = run_on(slow_limits, log_of(two_days), "--since '2026-05-05 00:00' {option} '{value}'")
  expect ran.exit_code == 2 and ran.stdout == ""
  expect ran.stderr.contains("--since can't be used with {option}")
}

test "the help gives --since" with scenarios {
  expect run_on(slow_limits, log_of(""), "--help").stdout.contains("--since TIME")
}

test "one place can be looked up, and the exit code is about that place" with scenarios {
  stdout = """
    B1 is reached by 1 region.

    Region 1 (2 cells): A1:B1
      line 2  2026-05-04 09:00  apply salt [halo, left]
      line 3  2026-05-04 09:15  remove salt of line 2 after 15m
      line 4  2026-05-04 09:20  rinse with water

    """
  expect run_on(quick_limits, log_of(partial_removal), "--at b1") == CommandResult { stdout }
  expect run_on(quick_limits, log_of(partial_removal), "--at B1:F9").exit_code == 1
  expect run_on(quick_limits, log_of(partial_removal), "--at D1")
    == CommandResult { stdout: "No treatment is recorded in D1.\n" }
  expect run_on(quick_limits, log_of(partial_removal), "--at halo").exit_code == 2
}

test "a place with no treatment is named from its top left corner" with scenarios {
  expect run_on(slow_limits, log_of("2026-05-04 09:00,apply,A1:C1,salt"), "--at e2:d1")
    == CommandResult { stdout: "No treatment is recorded in D1:E2.\n" }
}
