// Saving the Love Scene. This is the only module that reads or prints.
import cli
import ./listing

// Splice flawed takes into a love scene, then question the test viewer.
data Options {}

Options is cli.Cli

fn main() -> u8 {
  _ = cli.read<Options>("love-scene") catch e { return cli.report(e) }
  for line in listing.bin() { Console.print(line) }
  0
}
