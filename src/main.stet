import cli

// Finds each office's region under city-block distance.
data Options {}

Options is cli.Cli

fn main() -> u8 {
  _ = cli.read<Options>("catchments") catch e { return cli.report(e) }
  0
}
