// Reads and writes the names of footage: 3 is a shot, 3b is one beat of it, and 3a-c is three.
import ./footage { BeatId }
import ./strip { Strip }

// One name of footage, which needn't have been filmed. `letters` has the first and the last of a
// run, and is none for a whole shot.
pub data Name { shot: Int, letters: (Char, Char)? }

pub fn Name.covers(self, id: BeatId) -> Bool {
  entry = footage.entries[id]
  some((first, last)) = @letters else return entry.shot == @shot
  entry.shot == @shot and first <= entry.letter <= last
}

// What `covers` should say. Only claims use this.
pub spec fn is_named(id: BeatId, name: Name) -> Bool {
  footage.entries[id].shot == name.shot
    and if name.letters is some(run) { run.0 <= footage.entries[id].letter <= run.1 }
}

pub type Mistake = nothing_named | unknown(Text) | repeated(BeatId)

pub fn Mistake.message(self) -> Text {
  match self {
    :nothing_named => "Which footage? Name a shot (3), a beat (3b) or a run of beats (3a-c)."
    :unknown(word) =>
      "There's no footage called \"{word}\". Names look like 3, 3b or 3a-c: see bin."
    :repeated(id) => "There's only one print of {footage.entries[id].label()}."
  }
}

pub fn parse(words: [Text]) -> Strip {
  if words.is_empty() { fail Mistake.nothing_named }
  var piece = Strip()
  for word in words {
    ids = parse_run(word) else fail Mistake.unknown(word)
    for id in ids {
      if not piece.push(id) { fail Mistake.repeated(id) }
    }
  }

  piece
}

type Glyph = letter_or_digit | dot | other

table glyph(c: Char) -> Glyph {
  'a'..='z' or 'A'..='Z' or '0'..='9' => :letter_or_digit
  '.' or '…'                          => :dot
  else                                => :other
}

// Writes 3a..3c, 3a…c and 3a–c with a hyphen. Dots that aren't inside a name stay as they are.
pub fn with_hyphens(line: Str) -> Text {
  chars = line.char_list()
  pieces = chars.chunks_by(c => glyph(c))
  var written = ""
  for at, piece in pieces {
    is_hyphen = piece is ['.', _, ..] | ['…', ..] | ['–']
      and 0 < at < pieces.size - 1
      and is_part_of_name(pieces[at - 1])
      and is_part_of_name(pieces[at + 1])
    written.add(if is_hyphen { "-" } else { Text.from_chars(piece) })
  }

  written
}

// 3, 3a and c are, but a word such as "after" isn't.
fn is_part_of_name(piece: [Char]) -> Bool { piece is ['0'..='9', ..] | ['a'..='z' | 'A'..='Z'] }

const digits = ascii_set("0123456789")

// Goes by the spelling alone, so it never shows what's in the bin.
pub fn parse_name(word: [u8]) -> Name? {
  number = word[..word.skip(0, digits)]
  shot = try number.to_int()
  if number.size == word.size { return Name { shot, letters: none } }

  (start, ending) = word[number.size..].cut('-')
  first = try parse_letter(start)
  some(rest) = ending else return Name { shot, letters: (first, first) }
  last = try parse_letter(rest.strip_prefix(number) else rest)  // 3a-3c means 3a-c.
  if first <= last { Name { shot, letters: (first, last) } } else { none }
}

fn parse_letter(text: [u8]) -> Char? {
  if text is ['a'..='z'] { Char(text[0]) } else { none }
}

// The beats that a word names, if all of them were filmed.
fn parse_run(word: [u8]) -> List<BeatId>? {
  name = try parse_name(word)
  ids = footage.beats_of(name.shot).filter(id => name.covers(id))
  last_filmed = footage.entries[try ids.last()].letter
  if name.letters is some((_, last)) and last != last_filmed { none } else { ids }
}

// Whether `next` was filmed straight after `id`, so that there's no splice between them.
pub fn continues(id: BeatId, next: BeatId) -> Bool {
  next == id + 1 and footage.entries[id].shot == footage.entries[next].shot
}

pub fn format(ids: [BeatId]) -> Text {
  var runs = List<Text>(), start = 0
  for at, id in ids {
    if ids.get(at + 1) is some(next) and continues(id, next) { continue }
    label = footage.entries[ids[start]].label()
    runs.push(if at == start { label } else { "{label}-{footage.entries[id].letter}" })
    start = at + 1
  }

  runs.join(" ")
}
