import ./footage { BeatId }
import ./notation
import ./strip { Strip }

pub fn named(text: Str) -> Strip {
  notation.parse(text.words().map(word => "{word}")) catch _ { panic("no such footage") }
}

// Makes a strip from generated beats, keeping the first of any that repeat.
pub fn strip_of(ids: [BeatId]) -> Strip {
  var made = Strip()
  for id in ids { _ = made.push(id) }
  made
}
