// Reads the few forms of question that get a straight answer. A wrong No is worse than a list, so
// each word of the line has to be part of the form.
pub module

import ../film { Feeling, Prop, Thing }
import ../question { Guess, Plain }
import ./topical { thing_at }
import ./vocabulary { affirmative, feeling_called, thing_called }

// `words` are those before any question mark.
pub fn parse(words: [Text]) -> Plain? {
  form(if words is ["why", ..] { words[1..] } else { words })
}

fn form(words: [Text]) -> Plain? {
  match words {
    ["who", "is" | "was", ..] => {
      (feeling, about) = try mood(words[2..])
      :who(Thing.all.map(who => Guess.feels(who, feeling, about)))
    }
    ["who", "has", ..] => {
      held = try prop(words[2..])
      :who(Thing.all.map(who => Guess.has(who, held)))
    }
    ["what", "is" | "are", .., "holding"] => {
      holders = words[2..words.size - 1]
      if words[1] == "is" and name(holders) is some(who) { return :what([who]) }
      :what(try several_names(holders))
    }
    [first, "t", ..] => :whether(try guess(try affirmative(first), words[2..]))
    [verb, ..] => :whether(try guess(verb, words[1..]))
    [] => none
  }
}

fn guess(verb: Str, words: [Text]) -> Guess? {
  size = if words is ["the", ..] { 2 } else { 1 }
  who = try name(words.first_items(size))
  rest = words[size..]
  match (verb, rest) {
    ("does" | "did", ["love", ..]) => :loves(who, try name(rest[1..]))
    ("is" | "was", ["in", "love", "with", ..]) => :loves(who, try name(rest[3..]))
    ("is" | "was", ["jealous", "of", ..]) => :jealous_of(who, try name(rest[2..]))
    ("is" | "was", ["engaged", "to", ..]) => :engaged(who, try name(rest[2..]))
    ("are", ["and", .., "engaged"]) => :engaged(who, try name(rest[1..rest.size - 1]))
    ("will", ["marry", ..]) => :engaged(who, try name(rest[1..]))
    ("is" | "was", ["going", "to", "marry", ..]) => :engaged(who, try name(rest[3..]))
    ("did", ["steal", "the", "ring"]) => :stole_ring(who)
    ("is" | "was", _) => {
      (feeling, about) = try mood(rest)
      :feels(who, feeling, about)
    }
    ("does", ["have", ..]) => :has(who, try prop(rest[1..]))
    else => none
  }
}

// A feeling, and what it has to be about, if anything.
fn mood(words: [Text]) -> (Feeling, Thing?)? {
  feeling = try feeling_called(try words.first())
  match words {
    [_] => (feeling, none)
    [_, "with" | "at" | "about" | "by", ..] => (feeling, some(try name(words[2..])))
    else => none
  }
}

// A single name, with or without "the".
pub fn name(words: [Text]) -> Thing? {
  match words {
    [word] | ["the", word] => thing_called(word)
    else => none
  }
}

// Two or more names, joined by "and" or "or". Commas are gone by now, so in "he, she and the dog"
// one name follows another.
fn several_names(words: [Text]) -> List<Thing>? {
  groups = words.split_where(word => word is "and" | "or")
  if groups.size < 2 { return none }
  var things = List<Thing>()
  for group in groups {
    if group is [] | [.., "the"] { return none }
    for at, word in group {
      if word != "the" { things.push_unique(try thing_at(group, at)) }
    }
  }

  things
}

fn prop(words: [Text]) -> Prop? {
  ["the", word] = words else return none
  Prop.all.first_where(held => thing_called(word) == held.thing)
}
