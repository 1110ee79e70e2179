// The `report` command with --round.
import server/scenarios { run_command, write_file }
import ../main { inner_inputs, inner_today, printed, refused, with_inner_offices }
import ../model { Change, Positions, Rows, World }
import ./report { expect_report, plain }

test "--round rounds today's people, and a count that rounds to nothing is 0" with scenarios {
  expected = """
    Today
    Worst served: 20 people at (20, 10), 7 from East

    Office  Position  People  Average trip
    West    (2, 5)       100          2.00
    Center  (6, 5)     1,300          1.24
    East    (18, 5)        0          7.00
    Total              1,400          1.39
    People are rounded to multiples of 100.
    """

  with_inner_offices(() => {
    write_file("population.csv", "x,y,people\n0,5,100\n4,5,40\n7,5,1200\n12,5,60\n20,10,20\n")
    expect run_command("report {inner_inputs} --round 100") == printed(expected)
  })
}

test "a half is rounded up" with scenarios {
  expected = """
    Today
    Worst served: 1 person at (20, 10), 7 from East

    Office  Position  People  Average trip
    West    (2, 5)       150          2.00
    Center  (6, 5)     1,230          1.12
    East    (18, 5)        0          7.00
    Total              1,380          1.22
    People are rounded to multiples of 10.
    """

  with_inner_offices(() => {
    write_file("population.csv", "x,y,people\n0,5,105\n4,5,40\n7,5,1200\n12,5,30\n20,10,1\n")
    expect run_command("report {inner_inputs} --round 10") == printed(expected)
  })
}

test "the rounded offices add up to the Total, even if their nearest multiples don't"
    with scenarios {
  expected = """
    Today
    Worst served: 140 people at (0, 5), 2 from West

    Office  Position  People  Average trip
    West    (2, 5)       200          2.00
    Center  (6, 5)       100          1.00
    East    (18, 5)      100          0.00
    Total                400          1.00
    People are rounded to multiples of 100.
    """

  with_inner_offices(() => {
    write_file("population.csv", "x,y,people\n0,5,140\n7,5,140\n18,5,140\n")
    expect run_command("report {inner_inputs} --round 100") == printed(expected)
  })
}

test "an empty area can be rounded" with scenarios {
  expected = """
    Today
    Worst served: nobody lives in the area

    Office  Position  People  Average trip
    West    (2, 5)         0             -
    Center  (6, 5)         0             -
    East    (18, 5)        0             -
    Total                  0             -
    People are rounded to multiples of 50.
    """

  with_inner_offices(() => {
    write_file("population.csv", "x,y,people\n")
    expect run_command("report {inner_inputs} --round 50") == printed(expected)
  })
}

test "a closure stays exact, and the rounded column is as wide as its figures" with scenarios {
  expected = """
    Today
    Worst served: 4,800 people at (20, 10), 7 from East

    Office  Position     People  Average trip
    West    (2, 5)        2,000          2.00
    Center  (6, 5)    1,000,000          1.00
    East    (18, 5)       5,000          7.00
    Total             1,007,000          1.03
    People are rounded to multiples of 1,000.

    Close West
    Reassigned: 2,440 people
    Traveling farther: 2,100 people
    Extra travel: 8,400 in all, 3.44 on average, 0 to 4 each
    Hardest hit: 2,100 people at (0, 5), 6 from Center, up from 2
    Worst served: 4,800 people at (20, 10), 7 from East

    To      People  Extra travel  Serves today  Would serve
    Center   2,440         8,400       999,760    1,002,200
    """

  with_inner_offices(() => {
    write_file(
      "population.csv",
      "x,y,people\n0,5,2100\n4,5,340\n7,5,999300\n12,5,460\n20,10,4800\n",
    )
    expect run_command("report {inner_inputs} --round 1000 --close West") == printed(expected)
  })
}

test "a plan stays exact when today's people are rounded" with scenarios {
  expected = """
    Today
    Worst served: 6 people at (20, 10), 7 from East

    Office  Position  People  Average trip
    West    (2, 5)       140          2.00
    Center  (6, 5)     1,235          1.12
    East    (18, 5)        5          7.00
    Annex   (6, 5)         0             -
    Total              1,380          1.24
    People are rounded to multiples of 5.

    Plan shift.csv
    Reassigned: 1,209 people
    Same office, different trip: 30 people
    Traveling farther: 6 people
    Traveling less: 30 people
    Extra travel: -36 in all, -0.03 on average, -3 to 9 each
    Hardest hit: 6 people at (20, 10), 16 from Center, up from 7
    Worst served: 6 people at (20, 10), 16 from Center

    Office  Change           Serves today  Gains  Loses  Would serve
    Center  moves to (9, 5)         1,233      6  1,203           36
    East    closes                      6      0      6            0
    Annex                               0  1,203      0        1,203
    """

  with_inner_offices(() => {
    write_file("offices.csv", "name,x,y\nWest,2,5\nCenter,6,5\nEast,18,5\nAnnex,6,5\n")
    write_file("population.csv", "x,y,people\n0,5,100\n4,5,42\n7,5,1203\n12,5,30\n20,10,6\n")
    write_file("shift.csv", "action,name,x,y\nmove,Center,9,5\nclose,East,,\n")
    expect run_command("report {inner_inputs} --round 5 --plan shift.csv") == printed(expected)
  })
}

type SmallMultiple = Int where 1 <= it <= 300

test "rounding changes only today's People column, as the model does" (
  positions: Positions,
  rows: Rows,
  change: Change,
  multiple: SmallMultiple,
) with scenarios {
  expect_report(World(positions, rows, change), round: multiple)
}

test "--round takes a whole number from 1 to a billion" with scenarios {
  with_inner_offices(() => {
    expect run_command("report {inner_inputs} --round 1")
      == printed("{inner_today}\nPeople are rounded to multiples of 1.")
    expect run_command("--round 1000000000 report {inner_inputs}").stdout
      .ends_with(" 0          1.22\nPeople are rounded to multiples of 1,000,000,000.\n")
    for n in [
      "0", "-5", "1000000001", "99999999999999999999", "2.5", "1e3", "1,000", "ten", "''", "",
    ] {
      outcome = run_command("report {inner_inputs} --round {n}")
      expect outcome.exit_code == 2 and outcome.stdout == ""
      expect outcome.stderr.contains("--round")
    }
  })
}

test "--round is only for report, as the help says" with scenarios {
  with_inner_offices(() => {
    for command in [
      "moves {inner_inputs}",
      "map {inner_inputs}",
      "regions offices.csv --area 0,0,20,10",
    ] {
      expect run_command("{command} --close West --round 100")
        == refused("--round is only for report")
    }

    expect plain(run_command("--help").stdout.lines().map(line => copy line))
      .has("--round N in report round today's People column to multiples of N")
  })
}
