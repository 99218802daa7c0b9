// Finds the things that a question names. The rest of the reading asks here, and doesn't look a
// name up in the vocabulary for itself.
pub module

import ../film { Thing }
import ../question { Mention }
import ./vocabulary { thing_called }

// A word, and the thing that it stands for where it is.
pub data Word { text: Str, thing: Thing? }

// The same thing, but none for "his", which can't go where a name does.
pub fn Word.as_name(self) -> Thing? {
  if @text == "his" { none } else { @thing }
}

// Reads each word beside the others. "Her" and "his" stand for nobody in "her ring" or "his ring",
// and "his" is the captain only if no name comes earlier, as one does in "does she return his
// love?"
pub fn in_context(words: [Text]) -> List<Word> {
  var found = List<Word>(), has_named = false
  found.reserve(words.size)
  for at, text in words {
    thing: Thing? = match text {
      "her" | "his" if words.get(at + 1) is some(next) and thing_called(next) is not none => none
      "his" if not has_named => :captain
      else => thing_called(text)
    }

    if thing is not none { has_named = true }
    found.push(Word { text, thing })
  }

  found
}

// The thing, if the whole phrase is a single name, with or without "the".
pub fn single(phrase: [Text]) -> Thing? {
  match phrase {
    [word] | ["the", word] => thing_called(word)
    else => none
  }
}

// The things, if the whole phrase is two or more names, joined by "and" or "or". Commas are gone by
// now, so in "he, she and the dog" one name follows another.
pub fn several(phrase: [Text]) -> List<Thing>? {
  groups = phrase.split_where(word => word is "and" | "or")
  if groups.size < 2 or groups.any(group => group is [] | [.., "the"]) { return none }
  var things = List<Thing>()
  for word in in_context(phrase) {
    if word.text is not "the" | "and" | "or" { things.push_unique(try word.as_name()) }
  }

  things
}

// Every word that stands for a thing or seems to, whether or not she knows it.
pub fn mentions_in(words: [Word]) -> List<Mention> {
  var mentions = List<Mention>()
  for at, word in words {
    if word.thing is not none or is_strange_noun(words, at) {
      mentions.push(Mention { thing: word.thing, word: word.text })
    }
  }

  mentions
}

// Whether the word seems to name something, as "vicar" does in "the vicar". In "the handsome
// captain", "handsome" doesn't.
fn is_strange_noun(words: [Word], at: Size) -> Bool {
  require at < words.size

  at > 0
    and vocabulary.is_article(words[at - 1].text)
    and not is_familiar(words[at].text)
    and words.get(at + 1)?.as_name() is none
}

fn is_familiar(word: Str) -> Bool {
  thing_called(word) is not none
    or vocabulary.topic_of(word) is not none
    or vocabulary.is_article(word)
    or vocabulary.is_idiom(word)
}
