// Whole reports, as the command prints them.
import server/scenarios { CommandResult }
import ./command { run_on }
import ./helpers { log_of, partial_removal, quick_limits, slow_limits }

test "flagged regions are reported, and the others on request" with scenarios {
  stdout = """
    3 cells treated, in 2 regions, with 1 flagged.
      no removal     1 cell in region 2

        A    B    C
      ┌─────────┬────┐
    1 │ 1    1  │ 2! │
      └─────────┴────┘
    Numbers are regions. ! is flagged, and . is untreated.

    Region 2! (1 cell): C1
      line 2  2026-05-04 09:00  apply salt [halo, left]
        ! no removal: none is recorded here, so the contact time is unknown

    """
  expect run_on(quick_limits, log_of(partial_removal)) == CommandResult { exit_code: 1, stdout }
  expect run_on(quick_limits, log_of(partial_removal), "--all").stdout
    .contains("\nRegion 1 (2 cells): A1:B1\n")
}

test "an empty log has nothing to flag" with scenarios {
  expect run_on(quick_limits, log_of(""))
    == CommandResult { stdout: "0 cells treated, in 0 regions, with 0 flagged.\n" }
}

test "a removal that lifts nothing is flagged only if that's so in all of its area" with scenarios {
  log = """
    Area\tTime\tNote\tAction\tMaterial
    A1\t2026-05-04 09:00\thalo, left\tapply\tpulp
    A1:B1\t2026-05-04 10:00\t\tremove
    C1\t2026-05-04 10:30\twhose?\tremove\tsalt

    """
  stdout = """
    3 cells treated, in 3 regions, with 1 flagged.
      stray removal  1 cell in region 3

        A    B    C
      ┌────┬────┬────┐
    1 │ 1  │ 2  │ 3! │
      └────┴────┴────┘
    Numbers are regions. ! is flagged, and . is untreated.

    Region 1 (1 cell): A1
      line 2  2026-05-04 09:00  apply pulp [halo, left]
      line 3  2026-05-04 10:00  remove pulp of line 2 after 1h

    Region 2 (1 cell): B1
      line 3  2026-05-04 10:00  remove (lifts nothing here)

    Region 3! (1 cell): C1
      line 4  2026-05-04 10:30  remove (lifts nothing here) [whose?]
        ! stray removal: it matches no compress anywhere in its area

    """
  expect run_on(slow_limits, log, "--all") == CommandResult { exit_code: 1, stdout }
}

test "a late rinse, a coat too many and a wetted coat are each explained" with scenarios {
  rows = """
    2026-05-04 09:00,apply,A1,salt
    2026-05-04 09:20,remove,A1,
    2026-05-04 09:51,rinse,A1,
    2026-05-06 09:20,coat,A1,
    2026-05-07 09:20,coat,A1,
    2026-05-08 09:20,coat,A1,
    2026-05-08 15:00,rinse,A1,
    """
  stdout = """
    A1 is reached by 1 region.

    Region 1! (1 cell): A1
      line 2  2026-05-04 09:00  apply salt
        ! missed rinse: left unrinsed for 31m, and the limit is 30m
      line 3  2026-05-04 09:20  remove salt of line 2 after 20m
      line 4  2026-05-04 09:51  rinse with water
      line 5  2026-05-06 09:20  coat with lime
      line 6  2026-05-07 09:20  coat with lime
      line 7  2026-05-08 09:20  coat with lime
        ! treated twice: applied 3 times, and the limit is 2
      line 8  2026-05-08 15:00  rinse with water
        ! too soon: dried for 5h 40m after line 7, and needed 1d

    """
  expect run_on(slow_limits, log_of(rows), "--at A1") == CommandResult { exit_code: 1, stdout }
}

test "a narrow page wraps the summary, the map and an outline, but not a history" with scenarios {
  rows = """
    2026-05-04 09:00,apply,A1:G1,pulp
    2026-05-04 10:00,remove,B1,
    2026-05-04 10:00,remove,D1,
    2026-05-04 10:00,remove,F1,
    """
  stdout = """
    7 cells treated, in 4 regions, with 1 flagged.
      no removal     4 cells in
                     region 1

        A    B    C    D    E
      ┌────┬────┬────┬────┬────┐
    1 │ 1! │ 2  │ 1! │ 3  │ 1! │
      └────┴────┴────┴────┴────┘

        F    G
      ┌────┬────┐
    1 │ 4  │ 1! │
      └────┴────┘
    Numbers are regions. ! is flagged, and . is untreated.

    Region 1! (4 cells): A1, C1,
                         E1, G1
      line 2  2026-05-04 09:00  apply pulp
        ! no removal: none is recorded here, so the contact time is unknown

    """
  expect run_on(slow_limits, log_of(rows), "--width 30") == CommandResult { exit_code: 1, stdout }
}

test "a large wall is drawn in runs, and its cells are counted without commas" with scenarios {
  rows = """
    2026-05-04 09:00,rinse,A1:AX50,
    2026-05-04 16:00,coat,K11:T20,lime
    """
  stdout = """
    2500 cells treated, in 2 regions, with 1 flagged.
      too soon       100 cells in region 2

            A-J    K-T    U-AX
          ┌────────────────────┐
     1-10 │ 1      1      1    │
          │      ┌──────┐      │
    11-20 │ 1    │ 2!   │ 1    │
          │      └──────┘      │
    21-50 │ 1      1      1    │
          └────────────────────┘
    Numbers are regions. ! is flagged, and . is untreated.

    Region 2! (100 cells): K11:T20
      line 2  2026-05-04 09:00  rinse with water
      line 3  2026-05-04 16:00  coat with lime
        ! too soon: dried for 7h after line 2, and needed 1d

    """
  expect run_on(slow_limits, log_of(rows)) == CommandResult { exit_code: 1, stdout }
}
