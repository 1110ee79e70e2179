// The `moves` command.
import csv
import server/scenarios { run_command, write_file }
import ../main {
  edge_inputs, inner_inputs, printed, refused, with_edge_offices, with_inner_offices, with_tool,
}
import ../model { Change, Positions, Rows, World }

test "moves lists each reassigned point under each proposal" with scenarios {
  expected = """
    proposal,x,y,people,from,to,trip_before,trip_after,extra
    Close West,1,0,10,West,Mid,1,9,8
    Close West,5,0,20,West,Mid,5,5,0
    "Open =New at (18, 7)","20","7","1","East","'=New","7","2","-5"
    """

  with_edge_offices(() => {
    expect run_command("moves {edge_inputs} --close West --open =New,18,7") == printed(expected)
    expect run_command("moves {edge_inputs}")
      == refused("moves needs a --close, an --open or a --plan")
  })
}

test "a name that looks like a formula is marked in every row" with scenarios {
  expected = """
    proposal,x,y,people,from,to,trip_before,trip_after,extra
    "Open =New at (20, 8)","12","9","60","Center","'=New","10","9","-1"
    "Open =New at (20, 8)","20","10","1","East","'=New","7","2","-5"
    """

  with_inner_offices(() => {
    write_file(
      "population.csv",
      "x,y,people\n0,5,100\n4,5,40\n7,5,1200\n9,7,30\n12,9,60\n20,10,1\n",
    )
    expect run_command("moves {inner_inputs} --open =New,20,8") == printed(expected)
  })
}

test "moves lists a point that keeps its office, if its trip changes" with scenarios {
  expected = """
    proposal,x,y,people,from,to,trip_before,trip_after,extra
    Plan shift.csv,0,5,100,West,West,2,4,2
    Plan shift.csv,5,5,40,Center,West,1,1,0
    """

  with_inner_offices(() => {
    write_file("population.csv", "x,y,people\n0,5,100\n3,7,9\n5,5,40\n7,5,1200\n12,5,30\n")
    write_file("shift.csv", "action,name,x,y\nmove,West,4,5\n")
    expect run_command("moves {inner_inputs} --plan shift.csv --close East") == printed(expected)
  })
}

test "the list of moves matches the model" (positions: Positions, rows: Rows, change: Change)
    with scenarios {
  world = World(positions, rows, change)
  with_tool(() => {
    listed = csv.rows(world.run("moves offices people"), ',')
    expect listed[1..].map(cells => cells[1..].join(",")) == world.rows_for_moves()
  })
}
