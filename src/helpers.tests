import random
import ./command
import ./footage { BeatId }
import ./notation
import ./query { Query }
import ./screening { Screening }
import ./session { Session }
import ./strip { Strip }

pub fn named(text: Str) -> Strip {
  notation.parse(text.words().map(word => "{word}")) catch _ { panic("no such footage") }
}

// Makes a strip from generated beats, keeping the first of any that repeat.
pub fn strip_of(ids: [BeatId]) -> Strip {
  var made = Strip()
  for id in ids { _ = made.push(id) }
  made
}

pub fn shuffled(take ids: List<BeatId>, edit rng: random.Rng) -> List<BeatId> {
  rng.shuffle(edit ids)
  ids
}

pub const whole_bin: List<BeatId> = List.filled_by(footage.entries.size, id => BeatId(id))

// The whole bin, in a drawn order. She sees everything, and nearly always a few loves.
pub fn shuffled_bin(seed: u64) -> Screening {
  var rng = random.new(seed)
  Screening(strip_of(shuffled(whole_bin, edit rng)))
}

// Chooses one of some phrases, which have commas between them, by a generated number.
pub fn phrase(choices: Str, pick: u8) -> Text {
  phrases = choices.split(',').list()
  phrases[Int(pick) % phrases.size]
}

// What a typed line asks her, and whether it asks for her reasons.
pub fn query_in(line: Str) -> (Query, Bool) {
  meant = command.parse(line) catch _ { panic("not a question") }
  :ask(asked, wants_reasons) = meant else panic("not a question")
  (asked, wants_reasons)
}

pub fn reply_after(screened: Screening, line: Str) -> List<Text> {
  (asked, wants_reasons) = query_in(line)
  screened.reply(asked, wants_reasons)
}

// Types each line into a new game, and returns the last reply.
pub fn play(lines: [Str]) -> List<Text> {
  var game = Session(), last = List<Text>()
  for line in lines { last = game.respond(line) }
  last
}

// The same reply on one line, for a test that doesn't mind how it's laid out.
pub fn reply(lines: [Str]) -> Text { play(lines).join(" ").words().list().join(" ") }

// A cut that does each job, in order.
pub const solutions: List<Text> = [
  "3a-b 1a 3c 2b 4a-b 6a",
  "1a 7b 3a 4a 6a",
  "3c 5a 10a 4a 6b",
  "3b 11a 4a 11b 10a",
  "3a-b 6a 10a 2b 8c 9b-c 11b",
  "3b 1a 3c 4a 5a 14b 2d",
]
