// Works out what the player meant by a line.
import ./audience/reading/words { words_of }
import ./notation
import ./query { Query }
import ./strip { Spot, Strip }

pub type Edit =
  | splice(Strip, Spot)
  | move(Strip, Spot)
  | remove(Strip)
  | trim(Strip)
  | replace(Strip)

pub type Command =
  | change(Edit)
  | undo
  | screen
  | why(Int?)
  | ask(Query, wants_reasons: Bool)
  | job(Int?)
  | show_jobs
  | hint
  | show_bin
  | show(Strip)
  | show_cut
  | help
  | quit
  | nothing
  | unknown

pub fn parse(line: Str) -> Command {
  words = words_of(line)
  match words {
    [] => :nothing
    ["bin" | "shots" | "takes"] => :show_bin
    ["bin" | "show", _, ..] => :show(notation.parse(operands(line)))
    ["cut" | "list" | "show"] => :show_cut
    ["add", ..] => {
      (piece, spot) = parse_splice(operands(line))
      :change(:splice(piece, spot))
    }
    ["move", ..] => {
      (piece, spot) = parse_splice(operands(line))
      :change(:move(piece, spot))
    }
    ["drop" | "remove" | "cut", ..] => :change(:remove(notation.parse(operands(line))))
    ["trim", ..] => :change(:trim(notation.parse(operands(line))))
    ["order", ..] => :change(:replace(notation.parse(operands(line))))
    ["clear"] => :change(:replace(Strip()))
    ["undo"] => :undo
    ["screen" | "play" | "retell"] => :screen
    ["why"] | ["why", "not"] => :why(none)
    ["why", word, ..] if word.to_int() is some(number) => :why(number)
    ["job"] => :job(none)
    ["job", word] if word.to_int() is some(number) => :job(number)
    ["job" | "jobs", ..] => :show_jobs
    ["hint"] => :hint
    ["help", ..] => :help
    ["quit" | "exit"] => :quit
    else => {
      (asked, wants_reasons) = query.parse(line) else return :unknown
      :ask(asked, wants_reasons)
    }
  }
}

// The words after the name of a command that takes footage.
fn operands(line: Str) -> List<Text> { copy words_of(notation.with_hyphens(line))[1..] }

fn parse_splice(words: [Text]) -> (Strip, Spot) {
  at = words.find_where(word => word is "first" | "last" | "before" | "after") else words.size
  piece = notation.parse(words[..at])
  match words[at..] {
    [] | ["last"] => (piece, :last)
    ["first"] => (piece, :first)
    ["before", ..] => (piece, :before(notation.parse(words[at + 1..])))
    ["after", ..] => (piece, :after(notation.parse(words[at + 1..])))
    else => fail notation.Mistake.unknown(words[at])
  }
}
