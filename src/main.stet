// Saving the Love Scene. This is the only module that reads or prints.
import cli
import io
import ./audience/voice
import ./screening { Screening }
import ./session { Session }

// No belief is put into words except with its shots.
claim never uses voice.tell except [Screening.report]

// Splice flawed takes into a love scene, then question the test viewer.
data Options {}

Options is cli.Cli

fn print_reply(lines: [Text]) {
  for line in lines { Console.print(line) }
  if not lines.is_empty() { Console.print("") }
}

fn play() {
  var game = Session(), input = io.stdin()
  print_reply(game.opening())
  while not game.is_over {
    if Terminal.is_terminal(:input) { io.write_stdout("> ") }
    line = input.read_line() else return
    print_reply(game.respond(line.utf8_lossy()))
  }
}

fn main() -> u8 {
  _ = cli.read<Options>("love-scene") catch e { return cli.report(e) }
  play() catch e { return io.report(1, "love-scene: {e}") }
  0
}
