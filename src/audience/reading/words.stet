// Splits a typed line into lower-case words. Commands are split here too, since the viewer's side
// can import nothing from the editor's.
pub module

import unicode

// Drops punctuation and control characters, but keeps the hyphen of 3a-3c, which isn't 3a 3c.
pub fn words_of(line: Str) -> List<Text> {
  split_words(
    line,
    c => c.is_unsafe_to_print() or c is ',' | '.' | ';' | ':' | '?' | '!' | '"' | '\'' | '’',
  )
}

// In a question, any mark ends a word.
pub fn question_words(line: Str) -> List<Text> {
  split_words(line, c => not (unicode.is_letter(c) or c.is_digit()))
}

fn split_words(line: Str, is_gap: fn(Char) -> Bool) -> List<Text> {
  var spaced = ""
  for c in line.chars {
    spaced.push_char(if is_gap(c) { ' ' } else { c.lower_ascii() })
  }

  spaced.words().map(word => "{word}")
}

expect words_of(" Add 3A-c,\t4b\u{1b}?") == ["add", "3a-c", "4b"]
