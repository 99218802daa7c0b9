// The first look at a question, whatever its form: whether she'll take it, and whether it asks why.
pub module

import ../question { Flaw }
import ./words { question_words }

// Which side of the question mark a closing "why" is on. With no mark, it's before.
pub type Place = before_mark | after_mark

// `text` is the line up to its question mark. `words` are the words of that, apart from the opening
// and the closing "why".
pub data Sentence { text: Str, words: List<Text>, opens_with_why: Bool, closing_why: Place? }

pub fn parse(line: Str) -> Sentence {
  (text, rest) = line.cut('?')
  sequel = question_words(rest else "")
  if sequel is not [] | ["why"] | ["why", "not"] { fail Flaw.several }
  if is_negative(text) { fail Flaw.negative }

  var words = question_words(text), closing_why: Place? = none
  opens_with_why = words is ["why", ..]
  if opens_with_why { _ = words.remove(0) }
  if not sequel.is_empty() {
    closing_why = :after_mark
  } else if words is [.., "why"] {
    closing_why = :before_mark
    _ = words.pop()
  }

  Sentence { text, words, opens_with_why, closing_why }
}

// A "why" in the middle counts too, as in "tell me why she loves him".
pub fn Sentence.wants_reasons(self) -> Bool {
  @opens_with_why or @closing_why is not none or @words.has("why")
}

// This takes the text and not its words, since the apostrophes matter.
fn is_negative(text: Str) -> Bool {
  spelled_out = text.lower_ascii().replace("n't", "n not").replace("n’t", "n not")

  // Most lines have no denial, and needn't be split a second time.
  if not (spelled_out.contains("not") or spelled_out.contains("never")) { return false }

  words = question_words(spelled_out)
  at = words.find_where(word => word is "who" | "whom" | "what" | "which") else return false
  words[at..].any(word => word is "not" | "never")
}
