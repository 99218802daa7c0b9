// Reads the few forms of question that get a straight answer. A wrong No is worse than a list, so
// each word of the line has to be part of the form.
pub module

import ../film { Feeling, Prop, Thing }
import ../question { Guess, Plain }
import ./names
import ./sentence { Sentence }
import ./vocabulary { affirmative, feeling_called }

// A "why" may come before a form or after its question mark, but can't be its last word.
pub fn parse(typed: Sentence) -> Plain? {
  if typed.closing_why == :before_mark { none } else { form(typed.words) }
}

fn form(words: [Text]) -> Plain? {
  match words {
    ["who", "is" | "was", ..] => {
      (feeling, about) = try mood(words[2..])
      :who(Thing.all.map(who => Guess.feels(who, feeling, about)))
    }
    ["who", "has", ..] => {
      held = try prop(words[2..])
      :who(Thing.all.map(who => Guess.has(who, held)))
    }
    ["what", "is" | "are", .., "holding"] => {
      holders = words[2..words.size - 1]
      if words[1] == "is" and names.single(holders) is some(who) { return :what([who]) }
      :what(try names.several(holders))
    }
    [first, "t", ..] => :whether(try guess(try affirmative(first), words[2..]))
    [verb, ..] => :whether(try guess(verb, words[1..]))
    [] => none
  }
}

fn guess(verb: Str, words: [Text]) -> Guess? {
  size = if words is ["the", ..] { 2 } else { 1 }
  who = try names.single(words.first_items(size))
  rest = words[size..]
  match (verb, rest) {
    ("does" | "did", ["love", ..]) => :loves(who, try names.single(rest[1..]))
    ("is" | "was", ["in", "love", "with", ..]) => :loves(who, try names.single(rest[3..]))
    ("is" | "was", ["jealous", "of", ..]) => :jealous_of(who, try names.single(rest[2..]))
    ("is" | "was", ["engaged", "to", ..]) => :engaged(who, try names.single(rest[2..]))
    ("are", ["and", .., "engaged"]) => :engaged(who, try names.single(rest[1..rest.size - 1]))
    ("will", ["marry", ..]) => :engaged(who, try names.single(rest[1..]))
    ("is" | "was", ["going", "to", "marry", ..]) => :engaged(who, try names.single(rest[3..]))
    ("did", ["steal", "the", "ring"]) => :stole_ring(who)
    ("is" | "was", _) => {
      (feeling, about) = try mood(rest)
      :feels(who, feeling, about)
    }
    ("does", ["have", ..]) => :has(who, try prop(rest[1..]))
    else => none
  }
}

// A feeling, and what it has to be about, if anything.
fn mood(words: [Text]) -> (Feeling, Thing?)? {
  feeling = try feeling_called(try words.first())
  match words {
    [_] => (feeling, none)
    [_, "with" | "at" | "about" | "by", ..] => (feeling, some(try names.single(words[2..])))
    else => none
  }
}

fn prop(words: [Text]) -> Prop? {
  if words is not ["the", _] { return none }
  Prop.all.first_where(held => names.single(words) == held.thing)
}
