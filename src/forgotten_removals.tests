// Whole reports of logs in which a compress goes on over one whose removal wasn't logged.
import server/scenarios { CommandResult, run_command, write_file }
import ./main

const limits_text = """
  material,kind,max_contact,rinse_within,drying_time,max_applications
  salt,compress,20m,30m,2d,2
  pulp,compress,2h,none,1d,2
  water,rinse,,,1d,
  lime,coat,,,1d,3
  """

fn expect_report(rows: Str, expected: CommandResult, options: Str = "") {
  scenarios.run(main.main, autostart: false, () => {
    write_file("limits.csv", limits_text)
    write_file("log.csv", "time,action,area,material\n{rows}\n")
    expect run_command("log.csv --limits limits.csv {options}") == expected
  })
}

test "a forgotten removal isn't reported as a week of contact" with scenarios {
  rows = """
    2026-05-04 09:00,apply,A1:B1,salt
    2026-05-11 09:00,apply,B1:C1,salt
    2026-05-11 09:15,remove,B1:C1,
    2026-05-11 09:20,rinse,B1:C1,
    """
  stdout = """
    3 cells treated, in 3 regions, with 2 flagged.
      no removal     2 cells in regions 1, 2
      missed rinse   1 cell in region 2
      treated twice  1 cell in region 2

        A    B    C
      ┌────┬────┬────┐
    1 │ 1! │ 2! │ 3  │
      └────┴────┴────┘
    Numbers are regions. ! is flagged, and . is untreated.

    Region 1! (1 cell): A1
      line 2  2026-05-04 09:00  apply salt
        ! no removal: none is recorded here, so the contact time is unknown

    Region 2! (1 cell): B1
      line 2  2026-05-04 09:00  apply salt
        ! no removal: none is recorded here, so the contact time is unknown
      line 3  2026-05-11 09:00  apply salt
        ! missed rinse: no rinse reached the wall here after its removal
        ! treated twice: the compress of line 2 hadn't been removed
      line 4  2026-05-11 09:15  remove salt of line 3 after 15m
      line 5  2026-05-11 09:20  rinse with water

    """
  expect_report(rows, CommandResult { exit_code: 1, stdout })
}
