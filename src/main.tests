// These tests run the real main on a simulated machine. This file has what all commands share: the
// files that they read, and how they refuse bad ones. Each command's own tests are in commands/.
import server/scenarios { CommandResult, run_command, start_command, write_file }

// The disk starts with just these files.
pub fn with_tool(files: [(Str, [u8])] = [], scene: fn()) {
  scenarios.run(main, autostart: false, files: files, scene)
}

pub fn printed(lines: Str) -> CommandResult { CommandResult { stdout: "{lines}\n" } }

pub fn refused(message: Str) -> CommandResult {
  CommandResult { exit_code: 2, stderr: "catchments: {message}\n" }
}

// West, Mid and East stand on the area's southern edge.
pub const edge_inputs = "offices people --area 0,0,20,8"

pub fn with_edge_offices(scene: fn()) {
  offices = "name,x,y\nWest,0,0\nMid,10,0\nEast,20,0\n"
  people = "x,y,people\n1,0,10\n5,0,20\n9,0,3000\n14,0,40\n20,7,1\n"
  with_tool([("offices", offices), ("people", people)], scene)
}

// West, Center and East stand inside the area, halfway up it.
pub const inner_inputs = "offices.csv population.csv --area 0,0,20,10"

pub fn with_inner_offices(scene: fn()) {
  offices = "name,x,y\nWest,2,5\nCenter,6,5\nEast,18,5\n"
  people = "x,y,people\n0,5,100\n4,5,40\n7,5,1200\n12,5,30\n20,10,1\n"
  with_tool([("offices.csv", offices), ("population.csv", people)], scene)
}

// How their report begins.
pub const inner_today = """
  Today
  Worst served: 1 person at (20, 10), 7 from East

  Office  Position  People  Average trip
  West    (2, 5)       140          2.00
  Center  (6, 5)     1,230          1.12
  East    (18, 5)        1          7.00
  Total              1,371          1.22
  """

// Reading files.

test "quoted cells on one line are read, with or without a final newline" with scenarios {
  expected = """
    Today
    Worst served: 5 people at (1, 1), 5 from West

    Office  Position  People  Average trip
    West    (2, 5)        21          3.48
    Center  (6, 5)         0             -
    East    (18, 5)        0             -
    Total                 21          3.48
    """

  rows = [`x,y,people,note`, `1,1,5,"town, north"`, "", `2,2,7,""""`, `"3","3","9",""""`]
  with_inner_offices(() => {
    write_file("population.csv", rows.join("\r\n") + each("", "\r\n"))
    expect run_command("report {inner_inputs}") == printed(expected)
  })
}

test "files are read as a spreadsheet saves them, and a name is printed as listed" with scenarios {
  expected = """
    Today
    Worst served: 12 people at (13, 5), 11 from Mill Road

    Office         Position  People  Average trip
    Mill Road      (2, 5)        24          9.00
    Over\u{a0}the Line  (24, 5)       12          4.00
    Total                        36          7.33

    Close Over\u{a0}the Line
    Reassigned: 12 people
    Traveling farther: 12 people
    Extra travel: 168 in all, 14.00 on average, 14 to 14 each
    Hardest hit: 12 people at (20, 5), 18 from Mill Road, up from 4
    Worst served: 12 people at (20, 5), 18 from Mill Road

    To         People  Extra travel  Serves today  Would serve
    Mill Road      12           168            24           36
    """

  with_inner_offices(() => {
    write_file(
      "offices.csv",
      "\u{feff}Y, Name ,X,staff\r\n5, Mill Road ,2,9\r\n5,Over\u{a0}the Line,24.0,4\r\n",
    )
    write_file(
      "population.csv",
      "People,x,y\r\n7,20,5\r\n0,3,3\r\n12.00,13,5\r\n5,20,5\r\n12,0,0\r\n",
    )
    expect run_command("report {inner_inputs} --close 'Over the Line'") == printed(expected)
  })
}

fn refused_for_line_break(file: Str, line: Int) -> CommandResult {
  refused("{file}: a quote isn't closed, on line {line} (a cell can't have a line break)")
}

test "ditto marks are refused in any file, even in its header" with scenarios {
  (command, file, text, line): (Text, Text, Text, Int) = each(
    (
      "report {inner_inputs}",
      "population.csv",
      "x,y,people,note\n1,1,5,town\n2,2,7,\"\n3,3,9,\"\n",
      3,
    ),
    ("map {inner_inputs}", "population.csv", "x,y,people,\"note\n1,1,5,\"\n2,2,7,town\n", 1),
    (
      "regions offices.csv --area 0,0,20,10",
      "offices.csv",
      "name,x,y,note\nWest,2,5,leased\nCenter,6,5,\"\nEast,18,5,\"\n",
      3,
    ),
    (
      "moves {inner_inputs} --plan cuts.csv",
      "cuts.csv",
      "action,name,x,y,note\r\nopen,North,10,9,new\r\nmove,Center,7,5,lease ends\r\n"
        + "close,West,,,\"\r\nclose,East,,,\"\r\n",
      4,
    ),
  )
  with_inner_offices(() => {
    write_file(file, text)
    expect run_command(command) == refused_for_line_break(file, line)
  })
}

// Refusals and exit codes.

test "bad input is refused before anything is printed" with scenarios {
  with_edge_offices(() => {
    expect run_command("report {edge_inputs} --close Mid --close Nowhere")
      == refused("--close Nowhere: no office has that name")
    expect run_command("report {edge_inputs} --open Mid,1,1")
      == refused("--open Mid,1,1: an office already has that name")
    for site in ["New,1", ",1,1", "New,1,0.5"] {
      expect run_command("report {edge_inputs} --open {site}")
        == refused("--open {site}: expected NAME,X,Y, with whole numbers within a billion of 0")
    }

    expect run_command("report offices people --area 0,0,20,6")
      == refused("people: (20, 7) is outside the service area, on line 6")
    expect run_command("report offices missing --area 0,0,20,8")
      == refused("missing: no such file or folder")
    expect run_command("report offices people --area 0,0,20,0").exit_code == 2

    write_file("offices", "name,x,y\nOnly,0,0\n")
    expect run_command("report {edge_inputs} --close Only")
      == refused("--close Only: it's the only office")
  })
}

test "an empty point outside the area is refused, and so is a count such as 12.000" with scenarios {
  with_inner_offices(() => {
    write_file("population.csv", "x,y,people\n20,10,4\n21,10,0\n")
    expect run_command("report {inner_inputs}")
      == refused("population.csv: (21, 10) is outside the service area, on line 3")
    write_file("population.csv", "x,y,people\n1,1,12.0\n2,2,12.000\n")
    expect run_command("report {inner_inputs}")
      == refused("population.csv: people: must be a whole number, on line 3")
  })
}

test "a bad plan is refused before anything is printed" with scenarios {
  with_inner_offices(() => {
    write_file("twice.csv", "action,name,x,y\nmove,West,3,5\nclose,West,,\n")
    expect run_command("report {inner_inputs} --plan twice.csv")
      == refused("twice.csv: West is in the plan twice, on line 3")
    write_file("none.csv", "action,name,x,y\nclose,West,,\nclose,Center,,\nclose,East,,\n")
    expect run_command("moves {inner_inputs} --close West --plan none.csv")
      == refused("none.csv: the plan leaves no office")
    expect run_command("report {inner_inputs} --plan missing.csv")
      == refused("missing.csv: no such file or folder")

    write_file("good.csv", "action,name,x,y\nclose,West,,\n")
    command = each("map {inner_inputs}", "regions offices.csv --area 0,0,20,10")
    expect run_command("{command} --plan good.csv {each("--plan good.csv", "--close East")}")
      == refused("this command shows one proposal at a time")
  })
}

test "a plan's title is its file as typed, which has to be fit for a name" with scenarios {
  with_edge_offices(() => {
    write_file(" A, b", "action,name,x,y\nclose,Mid,,\n")
    expect run_command("report {edge_inputs} --plan ' A, b'").stdout.contains("\nPlan  A, b\n")
    expect run_command("moves {edge_inputs} --plan './ A, b'").stdout
      .contains("\n\"Plan ./ A, b\",")
    for file in [" ", "\u{200b}", "a\u{1b}b", "a\n", "\ta"] {
      write_file(file, "action,name,x,y\nclose,Mid,,\n")
      outcome = run_command("report {edge_inputs} --plan '{file}'")
      expect outcome.exit_code == 2 and outcome.stdout == ""
      expect outcome.stderr.ends_with("the name is blank or has a control character\n")
    }
  })
}

test "a reader that goes away ends the tool with 141" with scenarios {
  with_edge_offices(() => {
    process = start_command("report {edge_inputs}")
    process.close_output()
    expect process.wait_for_exit(1m) == 141
  })
}
