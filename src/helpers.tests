import ./footage { BeatId }
import ./notation
import ./strip { Strip }

pub fn named(text: Str) -> Strip {
  notation.parse(text.words().map(word => "{word}")) catch _ { panic("no such footage") }
}

// Makes a strip from generated beats, keeping the first of any that repeat.
pub fn strip_of(ids: [BeatId]) -> Strip {
  var made = Strip()
  for id in ids { _ = made.push(id) }
  made
}

// A cut that does each job, in order.
pub const solutions: List<Text> = [
  "3a-b 1a 3c 2b 4a-b 6a",
  "1a 7b 3a 4a 6a",
  "3c 5a 10a 4a 6b",
  "3b 11a 4a 11b 10a",
  "3a-b 6a 10a 2b 8c 9b-c 11b",
  "3b 1a 3c 4a 5a 14b 2d",
]
