// The command: it reads the arguments and files, and prints. No other module uses a port.
import cli
import io
import system
import ./coverage { Coverage }
import ./directory { Directory }
import ./grid { Area }
import ./impact { Proposal }
import ./input { BadInput }
import ./names
import ./network { Network }
import ./picture
import ./regions
import ./report
import ./rounding { Multiple }
import ./sheets

// Finds each office's region under city-block distance, and who is affected if offices change.
data Options {
  area: Area,  // the service area
  proposals: List<Request>,
  round: Multiple?,  // in report, round today's People column to multiples of N
  command: Command,
}

type Request =
  | close(Text)     // propose closing an office
  | open(Text)      // propose a new office
  | plan(cli.File)  // propose a CSV file of closures, openings and moves, all at once

type Command =
  | report(offices: cli.File, population: cli.File)  // sum up today's regions and each proposal
  | moves(offices: cli.File, population: cli.File)   // list who is affected, as CSV
  | regions(offices: cli.File)                       // list the polygons and ties, as CSV
  | map(offices: cli.File, population: cli.File)     // draw the regions and people, as SVG

Options is cli.Cli {
  area as "--area WEST,SOUTH,EAST,NORTH", round as "--round N", command as "COMMAND"
}

Request is cli.Cli {
  close as "--close NAME", open as "--open NAME,X,Y", plan as "--plan FILE"
}

fn read_file<T: Owned>(file: cli.File, parse: fn(Str) -> T fails BadInput) -> T {
  text = io.read_text(file.path()) catch e { fail BadInput { message: "{e.unquoted()}" } }
  parse(text) catch e { fail BadInput { message: "{file.text()}: {e.message}" } }
}

fn read_proposal(request: Request, today: Directory) -> Proposal {
  match request {
    :close(name) => input.read_closure(name, today) catch e {
      fail BadInput { message: "--close {name}: {e.message}" }
    }
    :open(site) => input.read_opening(site, today) catch e {
      fail BadInput { message: "--open {site}: {e.message}" }
    }
    :plan(file) => {
      if not names.is_fit(file.text()) {
        fail BadInput { message: "--plan {file.text()}: {names.unfit_message}" }
      }

      :plan(file.text(), read_file(file, text => input.read_plan(text, today)))
    }
  }
}

fn read_coverage(offices: cli.File, population: cli.File, area: Area) -> Coverage {
  network = read_file(offices, input.read_offices)
  Coverage(network, read_file(population, text => input.read_population(text, area)))
}

fn read_proposals(options: Options, today: Network) -> List<Proposal> {
  if options.proposals.is_empty() { return [] }
  directory = Directory(today)
  options.proposals.map(request => read_proposal(request, directory))
}

// For a command that shows one layout of offices.
fn read_only_proposal(options: Options, today: Network) -> Proposal? {
  if options.proposals.size > 1 {
    fail BadInput { message: "this command shows one proposal at a time" }
  }

  read_proposals(options, today).first()
}

fn print_report(today: Coverage, options: Options, print: fn([u8]) fails io.Error) {
  proposals = read_proposals(options, today.network)
  print(report.describe_today(today, options.round))
  for proposal in proposals {
    print("\n{report.describe_proposal(today, proposal, impact.assess(today, proposal))}")
  }
}

fn print_moves(today: Coverage, options: Options, print: fn([u8]) fails io.Error) {
  proposals = read_proposals(options, today.network)
  if proposals.is_empty() {
    fail BadInput { message: "moves needs a --close, an --open or a --plan" }
  }

  print(sheets.moves_header)
  for proposal in proposals {
    title = proposal.title(today.network).text()
    print(sheets.moves_rows(title, impact.assess(today, proposal)))
  }
}

fn print_regions(today: Network, options: Options, print: fn([u8]) fails io.Error) {
  network = read_only_proposal(options, today)?.applied_to(today) else today
  print(sheets.regions_header)
  for region in regions.regions(network, options.area) {
    print(sheets.region_rows(region, network))
  }
}

fn print_map(today: Coverage, options: Options, print: fn([u8]) fails io.Error) {
  if read_only_proposal(options, today.network) is some(proposal) {
    print(picture.draw_proposal(today, proposal, options.area))
  } else {
    print(picture.draw_today(today, options.area))
  }
}

// Each command checks all of its input before it prints anything.
fn run(options: Options, print: fn([u8]) fails io.Error) {
  if options.round is not none and options.command is not :report(_, _) {
    fail BadInput { message: "--round is only for report" }
  }

  match options.command {
    :report(offices, population) =>
      print_report(read_coverage(offices, population, options.area), options, print)
    :moves(offices, population) =>
      print_moves(read_coverage(offices, population, options.area), options, print)
    :regions(offices) => print_regions(read_file(offices, input.read_offices), options, print)
    :map(offices, population) =>
      print_map(read_coverage(offices, population, options.area), options, print)
  }
}

fn main() -> u8 {
  options = cli.read<Options>("catchments") catch e { return cli.report(e) }
  io.with_stdout(print => run(options, print)) catch e {
    return match e {
      BadInput(problem) => io.report(2, "catchments: {system.unquoted_line(problem.message)}")
      io.Error(reason) => io.report(3, "catchments: the output is incomplete: {reason}")
    }
  }

  0
}
