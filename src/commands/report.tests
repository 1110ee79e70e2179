// The `report` command. Its --round option is in rounded_report.tests.
import server/scenarios { run_command, write_file }
import ../fixtures { Small }
import ../main {
  edge_inputs, inner_inputs, inner_today, printed, with_edge_offices, with_inner_offices, with_tool,
}
import ../model { Change, Positions, Rows, Steps, World }

// Today, closures and openings.

test "the report has today's regions, and then each proposal by itself" with scenarios {
  expected = """
    Today
    Worst served: 1 person at (20, 7), 7 from East

    Office  Position  People  Average trip
    West    (0, 0)        30          3.67
    Mid     (10, 0)    3,040          1.04
    East    (20, 0)        1          7.00
    Total              3,071          1.07

    Close Mid
    Reassigned: 3,040 people
    Traveling farther: 3,040 people
    Extra travel: 24,080 in all, 7.92 on average, 2 to 8 each
    Hardest hit: 3,000 people at (9, 0), 9 from West, up from 1
    Worst served: 3,000 people at (9, 0), 9 from West

    To    People  Extra travel  Serves today  Would serve
    West   3,000        24,000            30        3,030
    East      40            80             1           41

    Open Hill, North at (18, 7)
    Reassigned: 1 person
    Traveling farther: nobody
    Extra travel: -5 in all, -5.00 on average, -5 to -5 each
    Worst served: 20 people at (5, 0), 5 from West

    From  People  Extra travel  Serves today  Would serve
    East       1            -5             1            0

    Open Twin at (10, 0)
    Reassigned: nobody
    Worst served: 1 person at (20, 7), 7 from East
    """

  with_edge_offices(() => {
    expect run_command(
      "report {edge_inputs} --close Mid --open 'Hill, North,18,7' --open Twin,10,0"
    ) == printed(expected)
  })
}

test "an opening can take a whole point, or nobody if it shares a site" with scenarios {
  expected = """
    Today
    Worst served: 60 people at (12, 9), 10 from Center

    Office  Position  People  Average trip
    West    (2, 5)       140          2.00
    Center  (6, 5)     1,290          1.51
    East    (18, 5)        1          7.00
    Total              1,431          1.56

    Open Hill, North at (12, 9)
    Reassigned: 60 people
    Traveling farther: nobody
    Extra travel: -600 in all, -10.00 on average, -10 to -10 each
    Worst served: 1 person at (20, 10), 7 from East

    From    People  Extra travel  Serves today  Would serve
    Center      60          -600         1,290        1,230

    Open Twin at (6, 5)
    Reassigned: nobody
    Worst served: 60 people at (12, 9), 10 from Center
    """

  with_inner_offices(() => {
    write_file(
      "population.csv",
      "x,y,people\n0,5,100\n4,5,40\n7,5,1200\n9,7,30\n12,9,60\n20,10,1\n",
    )
    expect run_command("report {inner_inputs} --open 'Hill, North,12,9' --open Twin,6,5")
      == printed(expected)
  })
}

test "any number of proposals give the reports that they'd give alone" with scenarios {
  options = [
    "--close Mid", "--open A,5,5", "--plan plan", "--close West", "--open A,9,1", "--plan plan",
    "--close Mid",
  ]
  with_edge_offices(() => {
    write_file("plan", "action,name,x,y\nclose,Mid,,\nopen,A,9,9\nmove,West,4,0\n")
    today = run_command("report {edge_inputs}").stdout
    alone = options.map(
      option => copy run_command("report {edge_inputs} {option}").stdout.trim_prefix(today)
    )
    expect run_command("report {edge_inputs} {options.join(" ")}").stdout == today + alone.join("")
  })
}

// Plans.

test "a plan's closures happen together" with scenarios {
  expected = """
    Close West
    Reassigned: 140 people
    Traveling farther: 100 people
    Extra travel: 400 in all, 2.86 on average, 0 to 4 each
    Hardest hit: 100 people at (0, 5), 6 from Center, up from 2
    Worst served: 1 person at (20, 10), 7 from East

    To      People  Extra travel  Serves today  Would serve
    Center     140           400         1,230        1,370

    Plan both.csv
    Reassigned: 1,370 people
    Same office, different trip: nobody
    Traveling farther: 1,340 people
    Traveling less: nobody
    Extra travel: 14,080 in all, 10.28 on average, 0 to 16 each
    Hardest hit: 100 people at (0, 5), 18 from East, up from 2
    Worst served: 100 people at (0, 5), 18 from East

    Office  Change  Serves today  Gains  Loses  Would serve
    West    closes           140      0    140            0
    Center  closes         1,230      0  1,230            0
    East                       1  1,370      0        1,371
    """

  with_inner_offices(() => {
    write_file("both.csv", "action,name,x,y\nclose,West,,\nclose,Center,,\n")
    expect run_command("report {inner_inputs} --close West --plan both.csv")
      == printed("{inner_today}\n\n{expected}")
  })
}

test "a plan can open, move and close offices" with scenarios {
  expected = """
    Plan mixed.csv
    Reassigned: 1 person
    Same office, different trip: 1,230 people
    Traveling farther: 1,200 people
    Traveling less: 31 people
    Extra travel: 1,105 in all, 0.90 on average, -5 to 1 each
    Hardest hit: 1,200 people at (7, 5), 2 from Center, up from 1
    Worst served: 30 people at (12, 5), 3 from Center

    Office  Change            Serves today  Gains  Loses  Would serve
    Center  moves to (9, 5)          1,230      0      0        1,230
    East    closes                       1      0      1            0
    Harbor  opens at (20, 8)             0      1      0            1
    """

  with_inner_offices(() => {
    write_file("mixed.csv", "action,name,x,y\nopen,Harbor,20,8\nmove,Center,9,5\nclose,East,,\n")
    expect run_command("report {inner_inputs} --plan mixed.csv")
      == printed("{inner_today}\n\n{expected}")
  })
}

test "a plan can replace every office" with scenarios {
  expected = """
    Today
    Worst served: 3 people at (0, 5), 10 from Old

    Office  Position  People  Average trip
    Old     (10, 5)       12          6.42
    Total                 12          6.42

    Plan split.csv
    Reassigned: 12 people
    Same office, different trip: nobody
    Traveling farther: 7 people
    Traveling less: 5 people
    Extra travel: 10 in all, 0.83 on average, -5 to 5 each
    Hardest hit: 7 people at (10, 0), 10 from Zeta, up from 5
    Worst served: 7 people at (10, 0), 10 from Zeta

    Office  Change            Serves today  Gains  Loses  Would serve
    Old     closes                      12      0     12            0
    Zeta    opens at (15, 5)             0      9      0            9
    Alpha   opens at (5, 5)              0      3      0            3
    """

  with_inner_offices(() => {
    write_file("offices.csv", "name,x,y\nOld,10,5\n")
    write_file("population.csv", "x,y,people\n10,0,7\n16,5,2\n0,5,3\n")
    write_file("split.csv", "action,name,x,y\nopen,Zeta,15,5\nclose,Old,,\nopen,Alpha,5,5\n")
    expect run_command("report {inner_inputs} --plan split.csv") == printed(expected)
  })
}

test "a plan that affects nobody still has its counts and its table" with scenarios {
  expected = """
    Plan idle.csv
    Reassigned: nobody
    Same office, different trip: nobody
    Traveling farther: nobody
    Traveling less: nobody
    Worst served: 1 person at (20, 10), 7 from East

    Office  Change            Serves today  Gains  Loses  Would serve
    East    moves to (18, 5)             1      0      0            1
    Annex   opens at (6, 5)              0      0      0            0
    """

  with_inner_offices(() => {
    write_file("idle.csv", "action,name,x,y\nmove,East,18,5\nopen,Annex,6,5\n")
    expect run_command("report {inner_inputs} --plan idle.csv")
      == printed("{inner_today}\n\n{expected}")
  })
}

// Whole reports, compared with the model.

// Drops the padding and the commas, which the worked examples check.
pub fn plain(lines: [Text]) -> List<Text> {
  lines.map(line => line.replace(",", "").words().list().join(" "))
}

pub fn expect_report(world: World, round: Int? = none) {
  option = round.map(multiple => "--round {multiple}") else ""
  with_tool(() => {
    expect plain(world.run("report offices people {option}").lines().map(line => copy line))
      == plain(world.lines_for_today(round) + [""] + world.lines_for_proposal())
  })
}

test "every line of the report matches the model" (positions: Positions, rows: Rows, change: Change)
    with scenarios {
  expect_report(World(positions, rows, change))
}

test "a plan for a single office matches the model" (at: (Small, Small), rows: Rows, steps: Steps)
    with scenarios {
  expect_report(World([at], rows, :plan(steps)))
}

test "savings that nearly cancel the costs average 0.00" with scenarios {
  world = World([(0, 0)], [(-2, 0, 200), (2, 0, 201)], :plan([:move(0, 1, 0)]))
  expect world.lines_for_plan()[5] == "Extra travel: -1 in all, 0.00 on average, -1 to 1 each"
  expect_report(world)
}

test "a trip that grows by 1 is farther, and one that stays as long isn't" with scenarios {
  world = World([(0, 0), (3, 0), (-2, 0)], [(1, 0, 10), (-1, 0, 200), (0, 0, 3)], :close(0))
  expect world.lines_for_proposal()[1..4] == [
    "Reassigned: 213 people",
    "Traveling farther: 13 people",
    "Extra travel: 16 in all, 0.08 on average, 0 to 2 each",
  ]

  expect_report(world)
}
