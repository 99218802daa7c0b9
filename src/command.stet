// Works out what the player meant by a line.
import unicode
import ./audience/question { Flaw, Question }
import ./audience/reading/plain
import ./audience/reading/topical
import ./notation
import ./screening { Query }
import ./strip { Spot, Strip }

pub type Edit =
  | splice(Strip, Spot)
  | move(Strip, Spot)
  | remove(Strip)
  | trim(Strip)
  | replace(Strip)

pub type Command =
  | change(Edit)
  | undo
  | screen
  | why(Int?)
  | ask(Query, wants_reasons: Bool)
  | job(Int?)
  | show_jobs
  | hint
  | show_bin
  | show(Strip)
  | show_cut
  | help
  | quit
  | nothing
  | unknown

// Splits a line into lower-case words, without punctuation or control characters.
pub fn words_of(line: Str) -> List<Text> {
  split_words(
    line,
    c => c.is_unsafe_to_print() or c is ',' | '.' | ';' | ':' | '?' | '!' | '"' | '\'' | '’',
  )
}

fn split_words(line: Str, is_gap: fn(Char) -> Bool) -> List<Text> {
  var plain = ""
  for c in line.chars {
    plain.push_char(if is_gap(c) { ' ' } else { c.lower_ascii() })
  }

  plain.words().map(word => "{word}")
}

pub fn parse(line: Str) -> Command {
  words = words_of(line)
  match words {
    [] => :nothing
    ["bin" | "shots" | "takes"] => :show_bin
    ["bin" | "show", _, ..] => :show(notation.parse(operands(line)))
    ["cut" | "list" | "show"] => :show_cut
    ["add" | "move", ..] => {
      (piece, spot) = parse_splice(operands(line))
      :change(if words[0] == "add" { :splice(piece, spot) } else { :move(piece, spot) })
    }
    ["drop" | "remove" | "cut", ..] => :change(:remove(notation.parse(operands(line))))
    ["trim", ..] => :change(:trim(notation.parse(operands(line))))
    ["order", ..] => :change(:replace(notation.parse(operands(line))))
    ["clear"] => :change(:replace(Strip()))
    ["undo"] => :undo
    ["screen" | "play" | "retell"] => :screen
    ["why"] | ["why", "not"] => :why(none)
    ["why", word, ..] if word.to_int() is some(number) => :why(number)
    ["job"] => :job(none)
    ["job", word] if word.to_int() is some(number) => :job(number)
    ["job" | "jobs", ..] => :show_jobs
    ["hint"] => :hint
    ["help", ..] => :help
    ["quit" | "exit"] => :quit
    else => parse_question(line)
  }
}

// The words after the name of a command that takes footage.
fn operands(line: Str) -> List<Text> { copy words_of(notation.with_hyphens(line))[1..] }

// Any mark ends a word here. That won't do for footage, where 3a-3c isn't the same as 3a 3c.
fn question_words(line: Str) -> List<Text> {
  split_words(line, c => not (unicode.is_letter(c) or c.is_digit()))
}

fn parse_question(line: Str) -> Command {
  (sentence, rest) = line.cut('?')
  sequel = question_words(rest else "")
  if sequel is not [] | ["why"] | ["why", "not"] { return turned_away(:several) }
  if is_negative(sentence) { return turned_away(:negative) }

  var words = question_words(sentence)
  if words is ["what" | "why", ..] and parse_footage(sentence) is some(name) {
    return :ask(:footage(name), words[0] == "why" or not sequel.is_empty())
  }

  form = plain.parse(words)
  if not sequel.is_empty() { words.push("why") }
  by_topic = topical.parse(words) else return :unknown
  asked: Question = if form is some(exact) {
    :plain(exact, by_topic.mentions)
  } else {
    :topical(by_topic)
  }

  :ask(:story(asked), words.has("why"))
}

// The footage that a sentence asks about. Its last word is read as a command would read it.
fn parse_footage(sentence: Str) -> notation.Name? {
  var words = words_of(notation.with_hyphens(sentence))
  name = try notation.parse_name(try words.pop())
  opening = question_words(words.join(" ")).join(" ")
  if opening == "why" and name.letters is not none { return name }  // A bare number is a belief.
  match opening.trim_suffix(" shot") {
    "what about" | "what did you see in" | "what did you make of" => name
    else => none
  }
}

fn turned_away(flaw: Flaw) -> Command { :ask(:story(:turned_away(flaw)), false) }

// This takes the sentence and not its words, since the apostrophes matter.
fn is_negative(sentence: Str) -> Bool {
  words = question_words(sentence.lower_ascii().replace("n't", "n not").replace("n’t", "n not"))
  at = words.find_where(word => word is "who" | "whom" | "what" | "which") else return false
  words[at..].any(word => word is "not" | "never")
}

fn parse_splice(words: [Text]) -> (Strip, Spot) {
  at = words.find_where(word => word is "first" | "last" | "before" | "after") else words.size
  piece = notation.parse(words[..at])
  match words[at..] {
    [] | ["last"] => (piece, :last)
    ["first"] => (piece, :first)
    ["before", ..] => (piece, :before(notation.parse(words[at + 1..])))
    ["after", ..] => (piece, :after(notation.parse(words[at + 1..])))
    else => fail notation.Mistake.unknown(words[at])
  }
}

expect words_of(" Add 3A-c,\t4b\u{1b}?") == ["add", "3a-c", "4b"]
