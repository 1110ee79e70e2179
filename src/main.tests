// These tests run the real main on a simulated machine.
import csv
import server/scenarios { CommandResult, run_command, start_command, write_file }
import ./fixtures { Small }
import ./model { Change, Positions, Rows, Steps, World, regions_of }
import ./viewer { look_at }

const offices = "name,x,y\nWest,0,0\nMid,10,0\nEast,20,0\n"
const population = "x,y,people\n1,0,10\n5,0,20\n9,0,3000\n14,0,40\n20,7,1\n"
const inputs = "offices people --area 0,0,20,8"

fn with_tool(scene: fn()) {
  scenarios.run(
    main,
    autostart: false,
    files: [("offices", offices), ("people", population)],
    scene,
  )
}

fn printed(lines: Str) -> CommandResult { CommandResult { stdout: "{lines}\n" } }

fn refused(message: Str) -> CommandResult {
  CommandResult { exit_code: 2, stderr: "catchments: {message}\n" }
}

test "the report has today's regions, and then each proposal by itself" with scenarios {
  expected = """
    Today
    Worst served: 1 person at (20, 7), 7 from East

    Office  Position  People  Average trip
    West    (0, 0)        30          3.67
    Mid     (10, 0)    3,040          1.04
    East    (20, 0)        1          7.00
    Total              3,071          1.07

    Close Mid
    Reassigned: 3,040 people
    Traveling farther: 3,040 people
    Extra travel: 24,080 in all, 7.92 on average, 2 to 8 each
    Hardest hit: 3,000 people at (9, 0), 9 from West, up from 1
    Worst served: 3,000 people at (9, 0), 9 from West

    To    People  Extra travel  Serves today  Would serve
    West   3,000        24,000            30        3,030
    East      40            80             1           41

    Open Hill, North at (18, 7)
    Reassigned: 1 person
    Traveling farther: nobody
    Extra travel: -5 in all, -5.00 on average, -5 to -5 each
    Worst served: 20 people at (5, 0), 5 from West

    From  People  Extra travel  Serves today  Would serve
    East       1            -5             1            0

    Open Twin at (10, 0)
    Reassigned: nobody
    Worst served: 1 person at (20, 7), 7 from East
    """

  with_tool(() => {
    expect run_command("report {inputs} --close Mid --open 'Hill, North,18,7' --open Twin,10,0")
      == printed(expected)
  })
}

test "moves lists each reassigned point under each proposal" with scenarios {
  expected = """
    proposal,x,y,people,from,to,trip_before,trip_after,extra
    Close West,1,0,10,West,Mid,1,9,8
    Close West,5,0,20,West,Mid,5,5,0
    "Open =New at (18, 7)","20","7","1","East","'=New","7","2","-5"
    """

  with_tool(() => {
    expect run_command("moves {inputs} --close West --open =New,18,7") == printed(expected)
    expect run_command("moves {inputs}") == refused("moves needs a --close, an --open or a --plan")
  })
}

test "any number of proposals give the reports that they'd give alone" with scenarios {
  options = [
    "--close Mid", "--open A,5,5", "--plan plan", "--close West", "--open A,9,1", "--plan plan",
    "--close Mid",
  ]
  with_tool(() => {
    write_file("plan", "action,name,x,y\nclose,Mid,,\nopen,A,9,9\nmove,West,4,0\n")
    today = run_command("report {inputs}").stdout
    alone =
      options.map(option => copy run_command("report {inputs} {option}").stdout.trim_prefix(today))
    expect run_command("report {inputs} {options.join(" ")}").stdout == today + alone.join("")
  })
}

test "regions lists polygons, ties and spurs, today or under one proposal" with scenarios {
  with_tool(() => {
    write_file("offices", "name,x,y\nA,-2,0\nB,-1,1\nC,-1,-1\nFar,90,0\n")
    expect csv.rows(run_command("regions offices --area -3,-2,1,2").stdout, ',')
        .map(row => row.join("|"))
      == [
        "kind|office|tied_with|area|wkt",
        "region|A||5|POLYGON ((-3 -2, -2 -2, -2 -1, -1 0, -2 1, -2 2, -3 2, -3 -2))",
        "tie|A|B|1|POLYGON ((-3 1, -2 1, -2 2, -3 2, -3 1))",
        "tie|A|C|1|POLYGON ((-3 -2, -2 -2, -2 -1, -3 -1, -3 -2))",
        "spur|A||0|LINESTRING (-1 0, 1 0)",
        "region|B||5.5|POLYGON ((-1 0, 1 0, 1 2, -2 2, -2 1, -1 0))",
        "region|C||5.5|POLYGON ((-2 -2, 1 -2, 1 0, -1 0, -2 -1, -2 -2))",
        "region|Far||0|POLYGON EMPTY",
      ]

    write_file("offices", "name,x,y\nA,-1,0\nB,0,0\n")
    expect run_command("regions offices --area -2,0,2,1").stdout
      .contains("((-2 0, -0.5 0, -0.5 1, -2 1, -2 0))")
    expect csv.rows(run_command("regions offices --area -2,0,2,1 --close A").stdout, ',')[1..]
      == [["region", "B", "", "4", "POLYGON ((-2 0, 2 0, 2 1, -2 1, -2 0))"]]
    expect run_command("regions offices --area -2,0,2,1 --close A --close B")
      == refused("this command shows one proposal at a time")
  })
}

test "a tie with one office can't be taken for a tie with two" with scenarios {
  with_tool(() => {
    write_file("offices", "name,x,y\nA,0,0\nB; C,0,0\n")
    write_file("people", "x,y,people\n")
    expect csv.rows(run_command("regions offices --area 0,0,1,1").stdout, ',')[2][..3]
      == ["tie", "A", "\"B; C\""]
    expect run_command("map {inputs}").stdout.contains("A, tied with &quot;B; C&quot;<")
  })
}

// Names that are made of the characters that could confuse a list.
type Piece = Int where 0 <= it <= 4
type AwkwardName = List<Piece> where 1 <= it.size <= 4
type AwkwardNames = List<AwkwardName> where 1 <= it.size <= 4

test "the offices of a tie can be read back, whatever their names" (drawn: AwkwardNames)
    with scenarios {
  pieces: List<Text> = ["a", "; b", ";", "\"", ","]
  others = Set.of(drawn.map(name => name.map(i => pieces[i]).join(""))).keys()
  var file = csv.Writer.for_programs(',')
  file.write_row(["name", "x", "y"])
  for name in ["First"] + others { file.write_row([name, "0", "0"]) }

  with_tool(() => {
    write_file("offices", file.take_text())
    tied_with = csv.rows(run_command("regions offices --area 0,0,1,1").stdout, ',')[2][2]
    listed = csv.rows(csv.repair(tied_with, ';', csv.Leniency { trim_around_quotes: true }), ';')
    expect listed[0].map(name => copy name.trim()) == others
  })
}

test "map draws today or one proposal" with scenarios {
  with_tool(() => {
    today = run_command("map {inputs}").stdout
    expect today.contains(">Today</text>")
    expect today.contains("<title>3,000 people at (9, 0), 1 from Mid</title>")
    expect run_command("map {inputs} --close Mid").stdout.contains(">Close Mid</text>")
    expect run_command("map {inputs} --close Mid --open New,1,1")
      == refused("this command shows one proposal at a time")
  })
}

test "bad input is refused before anything is printed" with scenarios {
  with_tool(() => {
    expect run_command("report {inputs} --close Mid --close Nowhere")
      == refused("--close Nowhere: no office has that name")
    expect run_command("report {inputs} --open Mid,1,1")
      == refused("--open Mid,1,1: an office already has that name")
    for site in ["New,1", ",1,1", "New,1,0.5"] {
      expect run_command("report {inputs} --open {site}")
        == refused("--open {site}: expected NAME,X,Y, with whole numbers within a billion of 0")
    }

    expect run_command("report offices people --area 0,0,20,6")
      == refused("people: (20, 7) is outside the service area, on line 6")
    expect run_command("report offices missing --area 0,0,20,8")
      == refused("missing: no such file or folder")
    expect run_command("report offices people --area 0,0,20,0").exit_code == 2

    write_file("offices", "name,x,y\nOnly,0,0\n")
    expect run_command("report {inputs} --close Only")
      == refused("--close Only: it's the only office")
  })
}

test "a reader that goes away ends the tool with 141" with scenarios {
  with_tool(() => {
    process = start_command("report {inputs}")
    process.close_output()
    expect process.wait_for_exit(1m) == 141
  })
}

// The cases from the ticket on plans.
const review = "offices.csv population.csv --area 0,0,20,10"
const review_today = """
  Today
  Worst served: 1 person at (20, 10), 7 from East

  Office  Position  People  Average trip
  West    (2, 5)       140          2.00
  Center  (6, 5)     1,230          1.12
  East    (18, 5)        1          7.00
  Total              1,371          1.22
  """

fn with_review(scene: fn()) {
  with_tool(() => {
    write_file("offices.csv", "name,x,y\nWest,2,5\nCenter,6,5\nEast,18,5\n")
    write_file("population.csv", "x,y,people\n0,5,100\n4,5,40\n7,5,1200\n12,5,30\n20,10,1\n")
    scene()
  })
}

test "a plan's closures happen together" with scenarios {
  expected = """
    Close West
    Reassigned: 140 people
    Traveling farther: 100 people
    Extra travel: 400 in all, 2.86 on average, 0 to 4 each
    Hardest hit: 100 people at (0, 5), 6 from Center, up from 2
    Worst served: 1 person at (20, 10), 7 from East

    To      People  Extra travel  Serves today  Would serve
    Center     140           400         1,230        1,370

    Plan both.csv
    Reassigned: 1,370 people
    Same office, different trip: nobody
    Traveling farther: 1,340 people
    Traveling less: nobody
    Extra travel: 14,080 in all, 10.28 on average, 0 to 16 each
    Hardest hit: 100 people at (0, 5), 18 from East, up from 2
    Worst served: 100 people at (0, 5), 18 from East

    Office  Change  Serves today  Gains  Loses  Would serve
    West    closes           140      0    140            0
    Center  closes         1,230      0  1,230            0
    East                       1  1,370      0        1,371
    """

  with_review(() => {
    write_file("both.csv", "action,name,x,y\nclose,West,,\nclose,Center,,\n")
    expect run_command("report {review} --close West --plan both.csv")
      == printed("{review_today}\n\n{expected}")
  })
}

test "a plan can open, move and close offices" with scenarios {
  expected = """
    Plan mixed.csv
    Reassigned: 1 person
    Same office, different trip: 1,230 people
    Traveling farther: 1,200 people
    Traveling less: 31 people
    Extra travel: 1,105 in all, 0.90 on average, -5 to 1 each
    Hardest hit: 1,200 people at (7, 5), 2 from Center, up from 1
    Worst served: 30 people at (12, 5), 3 from Center

    Office  Change            Serves today  Gains  Loses  Would serve
    Center  moves to (9, 5)          1,230      0      0        1,230
    East    closes                       1      0      1            0
    Harbor  opens at (20, 8)             0      1      0            1
    """

  with_review(() => {
    write_file("mixed.csv", "action,name,x,y\nopen,Harbor,20,8\nmove,Center,9,5\nclose,East,,\n")
    expect run_command("report {review} --plan mixed.csv")
      == printed("{review_today}\n\n{expected}")
  })
}

test "moves lists a point that keeps its office, if its trip changes" with scenarios {
  expected = """
    proposal,x,y,people,from,to,trip_before,trip_after,extra
    Plan shift.csv,0,5,100,West,West,2,4,2
    Plan shift.csv,5,5,40,Center,West,1,1,0
    """

  with_review(() => {
    write_file("population.csv", "x,y,people\n0,5,100\n3,7,9\n5,5,40\n7,5,1200\n12,5,30\n")
    write_file("shift.csv", "action,name,x,y\nmove,West,4,5\n")
    expect run_command("moves {review} --plan shift.csv --close East") == printed(expected)
  })
}

test "a plan can replace every office" with scenarios {
  expected = """
    Today
    Worst served: 3 people at (0, 5), 10 from Old

    Office  Position  People  Average trip
    Old     (10, 5)       12          6.42
    Total                 12          6.42

    Plan split.csv
    Reassigned: 12 people
    Same office, different trip: nobody
    Traveling farther: 7 people
    Traveling less: 5 people
    Extra travel: 10 in all, 0.83 on average, -5 to 5 each
    Hardest hit: 7 people at (10, 0), 10 from Zeta, up from 5
    Worst served: 7 people at (10, 0), 10 from Zeta

    Office  Change            Serves today  Gains  Loses  Would serve
    Old     closes                      12      0     12            0
    Zeta    opens at (15, 5)             0      9      0            9
    Alpha   opens at (5, 5)              0      3      0            3
    """

  with_review(() => {
    write_file("offices.csv", "name,x,y\nOld,10,5\n")
    write_file("population.csv", "x,y,people\n10,0,7\n16,5,2\n0,5,3\n")
    write_file("split.csv", "action,name,x,y\nopen,Zeta,15,5\nclose,Old,,\nopen,Alpha,5,5\n")
    expect run_command("report {review} --plan split.csv") == printed(expected)
  })
}

test "a plan that affects nobody still has its counts and its table" with scenarios {
  expected = """
    Plan idle.csv
    Reassigned: nobody
    Same office, different trip: nobody
    Traveling farther: nobody
    Traveling less: nobody
    Worst served: 1 person at (20, 10), 7 from East

    Office  Change            Serves today  Gains  Loses  Would serve
    East    moves to (18, 5)             1      0      0            1
    Annex   opens at (6, 5)              0      0      0            0
    """

  with_review(() => {
    write_file("idle.csv", "action,name,x,y\nmove,East,18,5\nopen,Annex,6,5\n")
    expect run_command("report {review} --plan idle.csv") == printed("{review_today}\n\n{expected}")
  })
}

test "regions shows the offices that a plan leaves" with scenarios {
  expected = """
    kind,office,tied_with,area,wkt
    region,West,,154,"POLYGON ((0 0, 20 0, 20 1, 18 1, 14 5, 14 10, 0 10, 0 0))"
    tie,West,East,70,"POLYGON ((0 5, 14 5, 14 10, 0 10, 0 5))"
    tie,West,East,2,"POLYGON ((18 0, 20 0, 20 1, 18 1, 18 0))"
    region,East,,46,"POLYGON ((18 1, 20 1, 20 10, 14 10, 14 5, 18 1))"
    """

  with_review(() => {
    write_file("shift.csv", "action,name,x,y\nclose,Center,,\nmove,West,14,1\n")
    expect run_command("regions offices.csv --area 0,0,20,10 --plan shift.csv") == printed(expected)
  })
}

test "a bad plan is refused before anything is printed" with scenarios {
  with_review(() => {
    write_file("twice.csv", "action,name,x,y\nmove,West,3,5\nclose,West,,\n")
    expect run_command("report {review} --plan twice.csv")
      == refused("twice.csv: West is in the plan twice, on line 3")
    write_file("none.csv", "action,name,x,y\nclose,West,,\nclose,Center,,\nclose,East,,\n")
    expect run_command("moves {review} --close West --plan none.csv")
      == refused("none.csv: the plan leaves no office")
    expect run_command("report {review} --plan missing.csv")
      == refused("missing.csv: no such file or folder")

    write_file("good.csv", "action,name,x,y\nclose,West,,\n")
    command = each("map {review}", "regions offices.csv --area 0,0,20,10")
    expect run_command("{command} --plan good.csv {each("--plan good.csv", "--close East")}")
      == refused("this command shows one proposal at a time")
  })
}

test "a plan's title is its file as typed, which has to be fit for a name" with scenarios {
  with_tool(() => {
    write_file(" A, b", "action,name,x,y\nclose,Mid,,\n")
    expect run_command("report {inputs} --plan ' A, b'").stdout.contains("\nPlan  A, b\n")
    expect run_command("moves {inputs} --plan './ A, b'").stdout.contains("\n\"Plan ./ A, b\",")
    for file in [" ", "\u{200b}", "a\u{1b}b", "a\n", "\ta"] {
      write_file(file, "action,name,x,y\nclose,Mid,,\n")
      outcome = run_command("report {inputs} --plan '{file}'")
      expect outcome.exit_code == 2 and outcome.stdout == ""
      expect outcome.stderr.ends_with("the name is blank or has a control character\n")
    }
  })
}

// The cases from the ticket on rounding.
test "--round rounds today's people, and a count that rounds to nothing is 0" with scenarios {
  expected = """
    Today
    Worst served: 20 people at (20, 10), 7 from East

    Office  Position  People  Average trip
    West    (2, 5)       100          2.00
    Center  (6, 5)     1,300          1.24
    East    (18, 5)        0          7.00
    Total              1,400          1.39
    People are rounded to multiples of 100.
    """

  with_review(() => {
    write_file("population.csv", "x,y,people\n0,5,100\n4,5,40\n7,5,1200\n12,5,60\n20,10,20\n")
    expect run_command("report {review} --round 100") == printed(expected)
  })
}

test "a half is rounded up" with scenarios {
  expected = """
    Today
    Worst served: 1 person at (20, 10), 7 from East

    Office  Position  People  Average trip
    West    (2, 5)       150          2.00
    Center  (6, 5)     1,230          1.12
    East    (18, 5)        0          7.00
    Total              1,380          1.22
    People are rounded to multiples of 10.
    """

  with_review(() => {
    write_file("population.csv", "x,y,people\n0,5,105\n4,5,40\n7,5,1200\n12,5,30\n20,10,1\n")
    expect run_command("report {review} --round 10") == printed(expected)
  })
}

test "a closure stays exact, and the rounded column is as wide as its figures" with scenarios {
  expected = """
    Today
    Worst served: 4,800 people at (20, 10), 7 from East

    Office  Position     People  Average trip
    West    (2, 5)        2,000          2.00
    Center  (6, 5)    1,000,000          1.00
    East    (18, 5)       5,000          7.00
    Total             1,007,000          1.03
    People are rounded to multiples of 1,000.

    Close West
    Reassigned: 2,440 people
    Traveling farther: 2,100 people
    Extra travel: 8,400 in all, 3.44 on average, 0 to 4 each
    Hardest hit: 2,100 people at (0, 5), 6 from Center, up from 2
    Worst served: 4,800 people at (20, 10), 7 from East

    To      People  Extra travel  Serves today  Would serve
    Center   2,440         8,400       999,760    1,002,200
    """

  with_review(() => {
    write_file(
      "population.csv",
      "x,y,people\n0,5,2100\n4,5,340\n7,5,999300\n12,5,460\n20,10,4800\n",
    )
    expect run_command("report {review} --round 1000 --close West") == printed(expected)
  })
}

test "a plan stays exact when today's people are rounded" with scenarios {
  expected = """
    Today
    Worst served: 6 people at (20, 10), 7 from East

    Office  Position  People  Average trip
    West    (2, 5)       140          2.00
    Center  (6, 5)     1,235          1.12
    East    (18, 5)        5          7.00
    Annex   (6, 5)         0             -
    Total              1,380          1.24
    People are rounded to multiples of 5.

    Plan shift.csv
    Reassigned: 1,209 people
    Same office, different trip: 30 people
    Traveling farther: 6 people
    Traveling less: 30 people
    Extra travel: -36 in all, -0.03 on average, -3 to 9 each
    Hardest hit: 6 people at (20, 10), 16 from Center, up from 7
    Worst served: 6 people at (20, 10), 16 from Center

    Office  Change           Serves today  Gains  Loses  Would serve
    Center  moves to (9, 5)         1,233      6  1,203           36
    East    closes                      6      0      6            0
    Annex                               0  1,203      0        1,203
    """

  with_review(() => {
    write_file("offices.csv", "name,x,y\nWest,2,5\nCenter,6,5\nEast,18,5\nAnnex,6,5\n")
    write_file("population.csv", "x,y,people\n0,5,100\n4,5,42\n7,5,1203\n12,5,30\n20,10,6\n")
    write_file("shift.csv", "action,name,x,y\nmove,Center,9,5\nclose,East,,\n")
    expect run_command("report {review} --round 5 --plan shift.csv") == printed(expected)
  })
}

test "an empty area can be rounded" with scenarios {
  expected = """
    Today
    Worst served: nobody lives in the area

    Office  Position  People  Average trip
    West    (2, 5)         0             -
    Center  (6, 5)         0             -
    East    (18, 5)        0             -
    Total                  0             -
    People are rounded to multiples of 50.
    """

  with_review(() => {
    write_file("population.csv", "x,y,people\n")
    expect run_command("report {review} --round 50") == printed(expected)
  })
}

test "the rounded offices add up to the Total, even if their nearest multiples don't"
    with scenarios {
  expected = """
    Today
    Worst served: 140 people at (0, 5), 2 from West

    Office  Position  People  Average trip
    West    (2, 5)       200          2.00
    Center  (6, 5)       100          1.00
    East    (18, 5)      100          0.00
    Total                400          1.00
    People are rounded to multiples of 100.
    """

  with_review(() => {
    write_file("population.csv", "x,y,people\n0,5,140\n7,5,140\n18,5,140\n")
    expect run_command("report {review} --round 100") == printed(expected)
  })
}

test "--round takes a whole number from 1 to a billion" with scenarios {
  with_review(() => {
    expect run_command("report {review} --round 1")
      == printed("{review_today}\nPeople are rounded to multiples of 1.")
    expect run_command("--round 1000000000 report {review}").stdout
      .ends_with(" 0          1.22\nPeople are rounded to multiples of 1,000,000,000.\n")
    for n in [
      "0", "-5", "1000000001", "99999999999999999999", "2.5", "1e3", "1,000", "ten", "''", "",
    ] {
      outcome = run_command("report {review} --round {n}")
      expect outcome.exit_code == 2 and outcome.stdout == ""
      expect outcome.stderr.contains("--round")
    }
  })
}

test "--round is only for report, as the help says" with scenarios {
  with_review(() => {
    for command in ["moves {review}", "map {review}", "regions offices.csv --area 0,0,20,10"] {
      expect run_command("{command} --close West --round 100")
        == refused("--round is only for report")
    }

    expect plain(run_command("--help").stdout.lines().map(line => copy line))
      .has("--round N in report round today's People column to multiples of N")
  })
}

// The cases from the ticket on rows that vanish.
fn refused_for_line_break(file: Str, line: Int) -> CommandResult {
  refused("{file}: a quote isn't closed, on line {line} (a cell can't have a line break)")
}

test "ditto marks are refused in any file, even in its header" with scenarios {
  (command, file, text, line): (Text, Text, Text, Int) = each(
    ("report {review}", "population.csv", "x,y,people,note\n1,1,5,town\n2,2,7,\"\n3,3,9,\"\n", 3),
    ("map {review}", "population.csv", "x,y,people,\"note\n1,1,5,\"\n2,2,7,town\n", 1),
    (
      "regions offices.csv --area 0,0,20,10",
      "offices.csv",
      "name,x,y,note\nWest,2,5,leased\nCenter,6,5,\"\nEast,18,5,\"\n",
      3,
    ),
    (
      "moves {review} --plan cuts.csv",
      "cuts.csv",
      "action,name,x,y,note\r\nopen,North,10,9,new\r\nmove,Center,7,5,lease ends\r\n"
        + "close,West,,,\"\r\nclose,East,,,\"\r\n",
      4,
    ),
  )
  with_review(() => {
    write_file(file, text)
    expect run_command(command) == refused_for_line_break(file, line)
  })
}

test "quoted cells on one line are read, with or without a final newline" with scenarios {
  expected = """
    Today
    Worst served: 5 people at (1, 1), 5 from West

    Office  Position  People  Average trip
    West    (2, 5)        21          3.48
    Center  (6, 5)         0             -
    East    (18, 5)        0             -
    Total                 21          3.48
    """

  rows = [`x,y,people,note`, `1,1,5,"town, north"`, "", `2,2,7,""""`, `"3","3","9",""""`]
  with_review(() => {
    write_file("population.csv", rows.join("\r\n") + each("", "\r\n"))
    expect run_command("report {review}") == printed(expected)
  })
}

// Drops the padding and the commas, which the example above checks.
fn plain(lines: [Text]) -> List<Text> {
  lines.map(line => line.replace(",", "").words().list().join(" "))
}

fn expect_report(world: World, round: Int? = none) {
  option = round.map(multiple => "--round {multiple}") else ""
  with_tool(() => {
    expect plain(world.run("report offices people {option}").lines().map(line => copy line))
      == plain(world.lines_for_today(round) + [""] + world.lines_for_proposal())
  })
}

test "every line of the report matches the model" (positions: Positions, rows: Rows, change: Change)
    with scenarios {
  expect_report(World(positions, rows, change))
}

type SmallMultiple = Int where 1 <= it <= 300

test "rounding changes only today's People column, as the model does" (
  positions: Positions,
  rows: Rows,
  change: Change,
  multiple: SmallMultiple,
) with scenarios {
  expect_report(World(positions, rows, change), round: multiple)
}

test "a plan for a single office matches the model" (at: (Small, Small), rows: Rows, steps: Steps)
    with scenarios {
  expect_report(World([at], rows, :plan(steps)))
}

test "savings that nearly cancel the costs average 0.00" with scenarios {
  world = World([(0, 0)], [(-2, 0, 200), (2, 0, 201)], :plan([:move(0, 1, 0)]))
  expect world.lines_for_plan()[5] == "Extra travel: -1 in all, 0.00 on average, -1 to 1 each"
  expect_report(world)
}

test "a trip that grows by 1 is farther, and one that stays as long isn't" with scenarios {
  world = World([(0, 0), (3, 0), (-2, 0)], [(1, 0, 10), (-1, 0, 200), (0, 0, 3)], :close(0))
  expect world.lines_for_proposal()[1..4] == [
    "Reassigned: 213 people",
    "Traveling farther: 13 people",
    "Extra travel: 16 in all, 0.08 on average, 0 to 2 each",
  ]

  expect_report(world)
}

test "the list of moves matches the model" (positions: Positions, rows: Rows, change: Change)
    with scenarios {
  world = World(positions, rows, change)
  with_tool(() => {
    listed = csv.rows(world.run("moves offices people"), ',')
    expect listed[1..].map(cells => cells[1..].join(",")) == world.rows_for_moves()
  })
}

fn expect_regions(world: World) {
  with_tool(() => {
    listed = csv.rows(world.run("regions offices"), ',')
    expect listed[1..].map(cells => cells.join("|")) == world.rows_for_regions()
  })
}

test "regions lists those of the offices that a proposal would leave" (
  positions: Positions,
  change: Change,
) with scenarios {
  expect_regions(World(positions, [], change))
}

test "regions lists a tie of three offices, and an office that serves one point" with scenarios {
  expect_regions(World([(0, 2), (1, 1)], [], :open(2, 0)))
  with_tool(() => {
    write_file("offices", "name,x,y\nA,-1,0\nB,1,0\n")
    expect csv.rows(run_command("regions offices --area 0,0,2,2 --open C,0,1").stdout, ',')
        .map(row => row.join("|"))
      == [
        "kind|office|tied_with|area|wkt",
        "region|A||0|POLYGON EMPTY",
        "spur|A||0|POINT (0 0)",
        "region|B||2.5|POLYGON ((0 0, 2 0, 2 2, 1 2, 1 1, 0 0))",
        "tie|B|C|1|POLYGON ((1 1, 2 1, 2 2, 1 2, 1 1))",
        "region|C||1.5|POLYGON ((0 0, 1 1, 1 2, 0 2, 0 0))",
      ]
  })
}

fn attribute(tag: Str, name: Str) -> Text {
  rest = tag.cut_text(" {name}='").1 else panic("the tag has that attribute")
  rest.cut('\'').0
}

// Each heading, shape and hover text on a map, in order, as far as the legend.
fn marks(svg: Str) -> List<Text> {
  drawing = svg.cut_text("<g transform='translate(49 ").0.replace("\"", "'")
  var found = List<Text>()
  for tag in drawing.split('<') {
    if tag.starts_with("polygon") {
      kind = if tag.contains("#hatch") {
        "tie"
      } else if tag.contains("dash") {
        "former"
      } else {
        "region"
      }

      found.push("{kind} {attribute(tag, "points")}")
    } else if tag.starts_with("line") and attribute(tag, "stroke-width") == "4" {
      found.push(
        "spur {attribute(tag, "x1")},{attribute(tag, "y1")} {attribute(tag, "x2")},{attribute(tag, "y2")}"
      )
    } else if tag.starts_with("circle") {
      found.push("circle {attribute(tag, "cx")},{attribute(tag, "cy")} {attribute(tag, "fill")}")
    } else if tag.starts_with("g transform") {
      found.push("office {attribute(tag, "transform")}")
    } else if tag.starts_with("title") or (tag.starts_with("text") and not tag.contains("anchor")) {
      found.push(tag.cut('>').1 else "")
    }
  }

  found
}

fn expect_map(world: World) {
  with_tool(() => {
    svg = world.run("map offices people")
    expect marks(svg) == world.marks_for_map()

    // Sites are 96 pixels apart, so a label has room unless offices share one on its row.
    sites = world.marked_sites()
    shown = look_at(svg).label_texts()
    expect shown.all(text => sites.any(site => world.label(site) == text))
    for site in sites {
      row = sites.filter(other => other.y == site.y and world.has_label(other))
      if not world.has_label(site) {
        expect not shown.has(world.label(site))
      } else if Set.of(row.map(other => other.x)).size == row.size {
        expect shown.has(world.label(site))
      }
    }
  })
}

test "the map shows the regions, people and offices as a proposal would leave them" (
  positions: Positions,
  rows: Rows,
  change: Change,
) with scenarios {
  expect_map(World(positions, rows, change))
}

test "an office's four spurs are all listed and drawn" with scenarios {
  world = World([(0, 0), (1, 1), (1, -1), (-1, 1)], [], :open(-1, -1))
  expect regions_of(world.after)[0].spurs.size == 4
  if each(true, false) { expect_regions(world) } else { expect_map(world) }
}
