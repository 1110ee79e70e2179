// The `regions` command.
import csv
import server/scenarios { run_command, write_file }
import ../main { edge_inputs, printed, refused, with_edge_offices, with_inner_offices, with_tool }
import ../model { Change, Positions, World }
import ../viewer { look_at }

test "regions lists polygons, ties and spurs, today or under one proposal" with scenarios {
  with_tool(() => {
    write_file("offices", "name,x,y\nA,-2,0\nB,-1,1\nC,-1,-1\nFar,90,0\n")
    expect csv.rows(run_command("regions offices --area -3,-2,1,2").stdout, ',')
        .map(row => row.join("|"))
      == [
        "kind|office|tied_with|area|wkt",
        "region|A||5|POLYGON ((-3 -2, -2 -2, -2 -1, -1 0, -2 1, -2 2, -3 2, -3 -2))",
        "tie|A|B|1|POLYGON ((-3 1, -2 1, -2 2, -3 2, -3 1))",
        "tie|A|C|1|POLYGON ((-3 -2, -2 -2, -2 -1, -3 -1, -3 -2))",
        "spur|A||0|LINESTRING (-1 0, 1 0)",
        "region|B||5.5|POLYGON ((-1 0, 1 0, 1 2, -2 2, -2 1, -1 0))",
        "region|C||5.5|POLYGON ((-2 -2, 1 -2, 1 0, -1 0, -2 -1, -2 -2))",
        "region|Far||0|POLYGON EMPTY",
      ]

    write_file("offices", "name,x,y\nA,-1,0\nB,0,0\n")
    expect run_command("regions offices --area -2,0,2,1").stdout
      .contains("((-2 0, -0.5 0, -0.5 1, -2 1, -2 0))")
    expect csv.rows(run_command("regions offices --area -2,0,2,1 --close A").stdout, ',')[1..]
      == [["region", "B", "", "4", "POLYGON ((-2 0, 2 0, 2 1, -2 1, -2 0))"]]
    expect run_command("regions offices --area -2,0,2,1 --close A --close B")
      == refused("this command shows one proposal at a time")
  })
}

test "only a shape with commas is quoted, and an office with no ground is listed" with scenarios {
  expected = """
    kind,office,tied_with,area,wkt
    region,A,,24,"POLYGON ((0 0, 2 0, 2 3, 4 5, 2 7, 2 10, 0 10, 0 0))"
    tie,A,B,6,"POLYGON ((0 7, 2 7, 2 10, 0 10, 0 7))"
    tie,A,C,6,"POLYGON ((0 0, 2 0, 2 3, 0 3, 0 0))"
    spur,A,,0,"LINESTRING (4 5, 10 5)"
    region,B,,38,"POLYGON ((4 5, 10 5, 10 10, 2 10, 2 7, 4 5))"
    region,C,,38,"POLYGON ((2 0, 10 0, 10 5, 4 5, 2 3, 2 0))"
    region,Far,,0,POLYGON EMPTY
    """

  with_tool(() => {
    write_file("offices.csv", "name,x,y\nA,2,5\nB,4,7\nC,4,3\nFar,90,5\n")
    expect run_command("regions offices.csv --area 0,0,10,10") == printed(expected)
  })
}

test "regions shows the offices that a plan leaves" with scenarios {
  expected = """
    kind,office,tied_with,area,wkt
    region,West,,154,"POLYGON ((0 0, 20 0, 20 1, 18 1, 14 5, 14 10, 0 10, 0 0))"
    tie,West,East,70,"POLYGON ((0 5, 14 5, 14 10, 0 10, 0 5))"
    tie,West,East,2,"POLYGON ((18 0, 20 0, 20 1, 18 1, 18 0))"
    region,East,,46,"POLYGON ((18 1, 20 1, 20 10, 14 10, 14 5, 18 1))"
    """

  with_inner_offices(() => {
    write_file("shift.csv", "action,name,x,y\nclose,Center,,\nmove,West,14,1\n")
    expect run_command("regions offices.csv --area 0,0,20,10 --plan shift.csv") == printed(expected)
  })
}

test "regions refuses to close the only office" with scenarios {
  with_tool(() => {
    write_file("offices.csv", "name,x,y\nOnly,5,5\n")
    expect run_command("regions offices.csv --area 0,0,20,10 --close Only")
      == refused("--close Only: it's the only office")
  })
}

// The names in a tie.

test "a tie with one office can't be taken for a tie with two" with scenarios {
  with_edge_offices(() => {
    write_file("offices", "name,x,y\nA,0,0\nB; C,0,0\n")
    write_file("people", "x,y,people\n")
    expect csv.rows(run_command("regions offices --area 0,0,1,1").stdout, ',')[2][..3]
      == ["tie", "A", "\"B; C\""]
    ties = look_at(run_command("map {edge_inputs}").stdout).all(:tie)
    expect ties.any(tie => tie.hover == "A, tied with \"B; C\"")
  })
}

// Names that are made of the characters that could confuse a list.
type Piece = Int where 0 <= it <= 4
type AwkwardName = List<Piece> where 1 <= it.size <= 4
type AwkwardNames = List<AwkwardName> where 1 <= it.size <= 4

test "the offices of a tie can be read back, whatever their names" (drawn: AwkwardNames)
    with scenarios {
  pieces: List<Text> = ["a", "; b", ";", "\"", ","]
  others = Set.of(drawn.map(name => name.map(i => pieces[i]).join(""))).keys()
  var file = csv.Writer.for_programs(',')
  file.write_row(["name", "x", "y"])
  for name in ["First"] + others { file.write_row([name, "0", "0"]) }

  with_tool(() => {
    write_file("offices", file.take_text())
    tied_with = csv.rows(run_command("regions offices --area 0,0,1,1").stdout, ',')[2][2]
    listed = csv.rows(csv.repair(tied_with, ';', csv.Leniency { trim_around_quotes: true }), ';')
    expect listed[0].map(name => copy name.trim()) == others
  })
}

// Whole lists, compared with the model.

pub fn expect_regions(world: World) {
  with_tool(() => {
    listed = csv.rows(world.run("regions offices"), ',')
    expect listed[1..].map(cells => cells.join("|")) == world.rows_for_regions()
  })
}

test "regions lists those of the offices that a proposal would leave" (
  positions: Positions,
  change: Change,
) with scenarios {
  expect_regions(World(positions, [], change))
}

test "regions lists a tie of three offices, and an office that serves one point" with scenarios {
  expect_regions(World([(0, 2), (1, 1)], [], :open(2, 0)))
  with_tool(() => {
    write_file("offices", "name,x,y\nA,-1,0\nB,1,0\n")
    expect csv.rows(run_command("regions offices --area 0,0,2,2 --open C,0,1").stdout, ',')
        .map(row => row.join("|"))
      == [
        "kind|office|tied_with|area|wkt",
        "region|A||0|POLYGON EMPTY",
        "spur|A||0|POINT (0 0)",
        "region|B||2.5|POLYGON ((0 0, 2 0, 2 2, 1 2, 1 1, 0 0))",
        "tie|B|C|1|POLYGON ((1 1, 2 1, 2 2, 1 2, 1 1))",
        "region|C||1.5|POLYGON ((0 0, 1 1, 1 2, 0 2, 0 0))",
      ]
  })
}
