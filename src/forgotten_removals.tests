// Whole reports of logs in which a compress goes on over one whose removal wasn't logged.
import server/scenarios { CommandResult }
import ./command { run_on }
import ./helpers { log_of, slow_limits }

test "a forgotten removal isn't reported as a week of contact" with scenarios {
  rows = """
    2026-05-04 09:00,apply,A1:B1,salt
    2026-05-11 09:00,apply,B1:C1,salt
    2026-05-11 09:15,remove,B1:C1,
    2026-05-11 09:20,rinse,B1:C1,
    """
  stdout = """
    3 cells treated, in 3 regions, with 2 flagged.
      no removal     2 cells in regions 1, 2
      missed rinse   1 cell in region 2
      treated twice  1 cell in region 2

        A    B    C
      ┌────┬────┬────┐
    1 │ 1! │ 2! │ 3  │
      └────┴────┴────┘
    Numbers are regions. ! is flagged, and . is untreated.

    Region 1! (1 cell): A1
      line 2  2026-05-04 09:00  apply salt
        ! no removal: none is recorded here, so the contact time is unknown

    Region 2! (1 cell): B1
      line 2  2026-05-04 09:00  apply salt
        ! no removal: none is recorded here, so the contact time is unknown
      line 3  2026-05-11 09:00  apply salt
        ! missed rinse: no rinse reached the wall here after its removal
        ! treated twice: the compress of line 2 hadn't been removed
      line 4  2026-05-11 09:15  remove salt of line 3 after 15m
      line 5  2026-05-11 09:20  rinse with water

    """
  expect run_on(slow_limits, log_of(rows)) == CommandResult { exit_code: 1, stdout }
}

test "a forgotten compress is still on for a later rinse and coat" with scenarios {
  rows = """
    2026-05-04 09:00,apply,A1,salt
    2026-05-11 09:00,apply,A1,salt
    2026-05-11 09:15,remove,A1,salt
    2026-05-11 09:20,rinse,A1,
    2026-05-18 09:00,coat,A1,lime
    """
  stdout = """
    1 cell treated, in 1 region, with 1 flagged.
      no removal     1 cell in region 1
      missed rinse   1 cell in region 1
      treated twice  1 cell in region 1
      too soon       1 cell in region 1

        A
      ┌────┐
    1 │ 1! │
      └────┘
    Numbers are regions. ! is flagged, and . is untreated.

    Region 1! (1 cell): A1
      line 2  2026-05-04 09:00  apply salt
        ! no removal: none is recorded here, so the contact time is unknown
      line 3  2026-05-11 09:00  apply salt
        ! missed rinse: still unrinsed when the coat of line 6 went on
        ! treated twice: the compress of line 2 hadn't been removed
      line 4  2026-05-11 09:15  remove salt of line 3 after 15m
      line 5  2026-05-11 09:20  rinse with water
      line 6  2026-05-18 09:00  coat with lime
        ! too soon: the compress of line 2 hadn't been removed

    """
  expect run_on(slow_limits, log_of(rows)) == CommandResult { exit_code: 1, stdout }
}

test "one removal lifts both if the newer went on just at the limit" with scenarios {
  rows = """
    2026-05-04 09:00,apply,A1:B1,salt
    2026-05-04 09:20,apply,A1,salt
    2026-05-04 09:21,apply,B1,salt
    2026-05-04 09:30,remove,A1:B1,
    2026-05-04 09:35,rinse,A1:B1,
    """
  stdout = """
    2 cells treated, in 2 regions, with 2 flagged.
      no removal     1 cell in region 2
      long contact   1 cell in region 1
      missed rinse   1 cell in region 2
      treated twice  2 cells in regions 1, 2

        A    B
      ┌────┬────┐
    1 │ 1! │ 2! │
      └────┴────┘
    Numbers are regions. ! is flagged, and . is untreated.

    Region 1! (1 cell): A1
      line 2  2026-05-04 09:00  apply salt
        ! long contact: on for 30m, and the limit is 20m
      line 3  2026-05-04 09:20  apply salt
        ! treated twice: the compress of line 2 hadn't been removed
      line 5  2026-05-04 09:30  remove salt of line 2 after 30m, and salt of line 3 after 10m
      line 6  2026-05-04 09:35  rinse with water

    Region 2! (1 cell): B1
      line 2  2026-05-04 09:00  apply salt
        ! no removal: none is recorded here, so the contact time is unknown
      line 4  2026-05-04 09:21  apply salt
        ! missed rinse: no rinse reached the wall here after its removal
        ! treated twice: the compress of line 2 hadn't been removed
      line 5  2026-05-04 09:30  remove salt of line 4 after 9m
      line 6  2026-05-04 09:35  rinse with water

    """
  expect run_on(slow_limits, log_of(rows)) == CommandResult { exit_code: 1, stdout }
}

test "a removal that names only the older material lifts it" with scenarios {
  rows = """
    2026-05-04 09:00,apply,A1:B1,salt
    2026-05-04 09:25,apply,A1:B1,pulp
    2026-05-04 09:30,remove,A1,salt
    2026-05-04 09:30,remove,B1,
    2026-05-04 09:40,remove,A1,pulp
    2026-05-04 09:45,rinse,A1:B1,
    """
  stdout = """
    2 cells treated, in 2 regions, with 2 flagged.
      no removal     1 cell in region 2
      long contact   1 cell in region 1
      treated twice  2 cells in regions 1, 2

        A    B
      ┌────┬────┐
    1 │ 1! │ 2! │
      └────┴────┘
    Numbers are regions. ! is flagged, and . is untreated.

    Region 1! (1 cell): A1
      line 2  2026-05-04 09:00  apply salt
        ! long contact: on for 30m, and the limit is 20m
      line 3  2026-05-04 09:25  apply pulp
        ! treated twice: the compress of line 2 hadn't been removed
      line 4  2026-05-04 09:30  remove salt of line 2 after 30m
      line 6  2026-05-04 09:40  remove pulp of line 3 after 15m
      line 7  2026-05-04 09:45  rinse with water

    Region 2! (1 cell): B1
      line 2  2026-05-04 09:00  apply salt
        ! no removal: none is recorded here, so the contact time is unknown
      line 3  2026-05-04 09:25  apply pulp
        ! treated twice: the compress of line 2 hadn't been removed
      line 5  2026-05-04 09:30  remove pulp of line 3 after 5m
      line 7  2026-05-04 09:45  rinse with water

    """
  expect run_on(slow_limits, log_of(rows)) == CommandResult { exit_code: 1, stdout }
}

test "it's the older compress's limit that counts" with scenarios {
  rows = """
    2026-05-04 09:00,apply,A1,pulp
    2026-05-04 10:00,apply,A1,salt
    2026-05-04 10:15,remove,A1,
    2026-05-04 10:20,rinse,A1,
    """
  stdout = """
    A1 is reached by 1 region.

    Region 1! (1 cell): A1
      line 2  2026-05-04 09:00  apply pulp
      line 3  2026-05-04 10:00  apply salt
        ! treated twice: the compress of line 2 hadn't been removed
      line 4  2026-05-04 10:15  remove pulp of line 2 after 1h 15m, and salt of line 3 after 15m
      line 5  2026-05-04 10:20  rinse with water

    """
  expect run_on(slow_limits, log_of(rows), "--at A1") == CommandResult { exit_code: 1, stdout }
}

test "a removal that's logged twice lifts both" with scenarios {
  rows = """
    2026-05-04 09:00,apply,A1,salt
    2026-05-04 09:25,apply,A1,salt
    2026-05-04 09:40,remove,A1,
    2026-05-04 09:40,remove,A1,
    2026-05-04 09:45,rinse,A1,
    """
  stdout = """
    A1 is reached by 1 region.

    Region 1! (1 cell): A1
      line 2  2026-05-04 09:00  apply salt
        ! long contact: on for 40m, and the limit is 20m
      line 3  2026-05-04 09:25  apply salt
        ! treated twice: the compress of line 2 hadn't been removed
      line 4  2026-05-04 09:40  remove salt of line 3 after 15m
      line 5  2026-05-04 09:40  remove salt of line 2 after 40m
      line 6  2026-05-04 09:45  rinse with water

    """
  expect run_on(slow_limits, log_of(rows), "--at A1") == CommandResult { exit_code: 1, stdout }
}

test "each of three compresses is judged by itself" with scenarios {
  rows = """
    2026-05-04 09:00,apply,A1,salt
    2026-05-04 09:15,apply,A1,salt
    2026-05-04 09:30,apply,A1,salt
    2026-05-04 09:34,remove,A1,
    """
  stdout = """
    A1 is reached by 1 region.

    Region 1! (1 cell): A1
      line 2  2026-05-04 09:00  apply salt
        ! no removal: none is recorded here, so the contact time is unknown
      line 3  2026-05-04 09:15  apply salt
        ! missed rinse: no rinse reached the wall here after its removal
        ! treated twice: the compress of line 2 hadn't been removed
      line 4  2026-05-04 09:30  apply salt
        ! missed rinse: no rinse reached the wall here after its removal
        ! treated twice: applied 3 times, and the limit is 2
        ! treated twice: the compress of line 2 hadn't been removed
      line 5  2026-05-04 09:34  remove salt of line 3 after 19m, and salt of line 4 after 4m

    """
  expect run_on(slow_limits, log_of(rows), "--at A1") == CommandResult { exit_code: 1, stdout }
}

test "a forgotten removal can be added at the end of the log" with scenarios {
  rows = """
    2026-05-04 09:00,apply,A1:B1,salt
    2026-05-11 09:00,apply,B1:C1,salt
    2026-05-11 09:15,remove,B1:C1,
    2026-05-11 09:20,rinse,B1:C1,
    2026-05-04 09:18,remove,A1:B1,
    2026-05-04 09:25,rinse,A1:B1,
    """
  stdout = """
    B1 is reached by 1 region.

    Region 2 (1 cell): B1
      line 2  2026-05-04 09:00  apply salt
      line 6  2026-05-04 09:18  remove salt of line 2 after 18m
      line 7  2026-05-04 09:25  rinse with water
      line 3  2026-05-11 09:00  apply salt
      line 4  2026-05-11 09:15  remove salt of line 3 after 15m
      line 5  2026-05-11 09:20  rinse with water

    """
  expect run_on(slow_limits, log_of(rows), "--at B1") == CommandResult { stdout }
}
