// Reads a line that isn't a command as a question. Footage is read here, since its names are the
// editor's, and the rest is read by the modules in audience/reading.
import ./audience/question { Question }
import ./audience/reading/names
import ./audience/reading/plain
import ./audience/reading/sentence { Sentence }
import ./audience/reading/topical
import ./audience/reading/words { question_words, words_of }
import ./notation { Name }

// What the editor can ask her about. Footage is kept apart, since she doesn't know its names.
pub type Query = story(Question) | footage(Name)

// Returns what the line asks, and whether it asks for her reasons. The exact forms are tried first,
// since nearly any line has a topic.
pub fn parse(line: Str) -> (Query, Bool)? {
  typed = sentence.parse(line) catch flaw { return (:story(:turned_away(flaw)), false) }
  asked: Query = if footage_in(typed) is some(name) {
    :footage(name)
  } else if plain.parse(typed) is some(form) {
    :story(:plain(form, names.mentions_in(names.in_context(typed.words))))
  } else {
    :story(:topical(try topical.parse(typed)))
  }

  (asked, typed.wants_reasons())
}

// The footage that a sentence asks about. Its last word is read as a command would read it.
fn footage_in(typed: Sentence) -> Name? {
  // This saves splitting any other line a second time.
  if not (typed.opens_with_why or typed.words is ["what", ..]) { return none }

  spelled = words_of(notation.with_hyphens(typed.text))
  last = try spelled.last()
  name = try notation.parse_name(last)
  opening = typed.words[..typed.words.size - question_words(last).size].join(" ")
  is_form = if typed.opens_with_why {
    opening.is_empty() and name.letters is not none  // A bare number is a belief.
  } else {
    opening.trim_suffix(" shot") is "what about" | "what did you see in" | "what did you make of"
  }

  if is_form { name } else { none }
}
