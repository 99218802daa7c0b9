// Works out what the player meant by a line.
import unicode
import ./audience/question { Flaw, Question }
import ./notation
import ./strip { Spot, Strip }

pub type Edit = splice(Strip, Spot) | remove(Strip) | trim(Strip) | replace(Strip)

pub type Command =
  | change(Edit)
  | undo
  | screen
  | why(Int?)
  | ask(Question, wants_reasons: Bool)
  | job(Int?)
  | show_jobs
  | hint
  | show_bin
  | show(Strip)
  | show_cut
  | help
  | quit
  | nothing
  | unknown

// Splits a line into lower-case words, without punctuation or control characters.
pub fn words_of(line: Str) -> List<Text> {
  split_words(
    line,
    c => c.is_unsafe_to_print() or c is ',' | '.' | ';' | ':' | '?' | '!' | '"' | '\'' | '’',
  )
}

fn split_words(line: Str, is_gap: fn(Char) -> Bool) -> List<Text> {
  var plain = ""
  for c in line.chars {
    plain.push_char(if is_gap(c) { ' ' } else { c.lower_ascii() })
  }

  plain.words().map(word => "{word}")
}

pub fn parse(line: Str) -> Command {
  words = words_of(line)
  match words {
    [] => :nothing
    ["bin" | "shots" | "takes"] => :show_bin
    ["bin" | "show", _, ..] => :show(notation.parse(operands(line)))
    ["cut" | "list" | "show"] => :show_cut
    ["add" | "move", ..] => :change(parse_splice(operands(line)))
    ["drop" | "remove" | "cut", ..] => :change(:remove(notation.parse(operands(line))))
    ["trim", ..] => :change(:trim(notation.parse(operands(line))))
    ["order", ..] => :change(:replace(notation.parse(operands(line))))
    ["clear"] => :change(:replace(Strip()))
    ["undo"] => :undo
    ["screen" | "play" | "retell"] => :screen
    ["why"] => :why(none)
    ["why", word, ..] if word.to_int() is some(number) => :why(number)
    ["job"] => :job(none)
    ["job", word] if word.to_int() is some(number) => :job(number)
    ["job" | "jobs", ..] => :show_jobs
    ["hint"] => :hint
    ["help", ..] => :help
    ["quit" | "exit"] => :quit
    else => parse_question(line)
  }
}

// The words after the name of a command that takes footage.
fn operands(line: Str) -> List<Text> { copy words_of(notation.with_hyphens(line))[1..] }

// Any mark ends a word here. That won't do for footage, where 3a-3c isn't the same as 3a 3c.
fn question_words(line: Str) -> List<Text> {
  split_words(line, c => not (unicode.is_letter(c) or c.is_digit()))
}

fn parse_question(line: Str) -> Command {
  if flaw_in(line) is some(flaw) {
    return :ask(Question { topic: :anything, named: [], flaw }, false)
  }

  words = question_words(line)
  asked = question.parse(words) else return :unknown
  :ask(asked, words.has("why"))
}

// This takes the line and not its words, since the marks matter.
fn flaw_in(line: Str) -> Flaw? {
  if line.cut('?').1 is some(rest) and question_words(rest) is not [] | ["why"] { return :several }

  words = question_words(line.lower_ascii().replace("n't", "n not").replace("n’t", "n not"))
  at = try words.find_where(word => word is "who" | "whom" | "what" | "which")
  if words[at..].any(word => word is "not" | "never") { :negative } else { none }
}

fn parse_splice(words: [Text]) -> Edit {
  at = words.find_where(word => word is "first" | "last" | "before" | "after") else words.size
  piece = notation.parse(words[..at])
  match words[at..] {
    [] | ["last"] => :splice(piece, :last)
    ["first"] => :splice(piece, :first)
    ["before", ..] => :splice(piece, :before(notation.parse(words[at + 1..])))
    ["after", ..] => :splice(piece, :after(notation.parse(words[at + 1..])))
    else => fail notation.Mistake.unknown(words[at])
  }
}

expect words_of(" Add 3A-c,\t4b\u{1b}?") == ["add", "3a-c", "4b"]
