// Reads any question by its key words and their order.
pub module

import ../film { Prop, Thing }
import ../question { Mention, Sides, Topic, Topical }
import ./plain
import ./vocabulary { thing_called }

pub fn thing_at(words: [Text], at: Size) -> Thing? {
  word = try words.get(at)
  if word == "her" and is_before_a_name(words, at) { none } else { thing_called(word) }
}

fn is_before_a_name(words: [Text], at: Size) -> Bool {
  words.get(at + 1) is some(next) and thing_called(next) is not none
}

// What each word of a whole question names. "His" is the captain only as its first name, and not
// in "does she return his love?" or "his ring".
fn things_by_word(words: [Text]) -> List<Thing?> {
  var things = List.filled_by(words.size, at => thing_at(words, at))
  first = words.find_where(word => word == "his" or thing_called(word) is not none)
  if first is some(at) and words[at] == "his" and not is_before_a_name(words, at) {
    things[at] = :captain
  }

  things
}

// Whether the word seems to name something, as "vicar" does in "the vicar". In "the handsome
// captain", "handsome" doesn't.
fn is_strange_noun(words: [Text], at: Size) -> Bool {
  require at < words.size

  at > 0
    and words[at - 1] is "a" | "an" | "the"
    and vocabulary.topic_of(words[at]) is none
    and not vocabulary.is_idiom(words[at])
    and thing_called(words[at]) is none
    and thing_at(words, at + 1) is none
}

fn mentions_in(words: [Text], things: [Thing?]) -> List<Mention> {
  var mentions = List<Mention>()
  for at, word in words {
    thing = things[at]
    if thing is not none or is_strange_noun(words, at) { mentions.push(Mention { thing, word }) }
  }

  mentions
}

pub fn parse(words: [Text]) -> Topical? {
  things = things_by_word(words)
  var mentions = mentions_in(words, things)
  (topic, at) = find_topic(words, things) else {
    if mentions.all(mention => mention.thing is none) { return none }
    return Topical { topic: :anything, mentions }
  }

  wants_declarations = topic == :love and words.any(word => vocabulary.is_declaring(word))

  // "A declaration of love" names no thing for her to deny.
  if wants_declarations {
    mentions.retain(mention => not vocabulary.is_declaring(mention.word))
  }

  (who, whom) = sides(words, things, topic, at)
  Topical { topic, mentions, sides: Sides { who, whom }, wants_declarations }
}

// The `who` and the `whom` of a question whose key word is `words[at]`.
fn sides(words: [Text], things: [Thing?], topic: Topic, at: Size) -> (List<Thing>, List<Thing>) {
  subjects = subjects_in(words[..at], things[..at])
  objects = objects_in(words[at..], things[at..])
  if one_affected(words) is some(feeler) {
    ([feeler], [])
  } else if lover_in_clause(words, things, at) is some(lover) {
    ([lover], objects)
  } else if is_passive(words, at) {
    by_at = at + (words[at..].find("by") else words.size - at)

    // "What was said to her?" has no name before its key word.
    whom = if subjects.is_empty() {
      objects_in(words[at..by_at], things[at..by_at])
    } else {
      subjects
    }

    (objects_in(words[by_at..], things[by_at..]), whom)
  } else if subjects.is_empty() and objects.size > 1 and words.has("between") {
    (objects, objects)
  } else if subjects.size > 1 and objects.is_empty() and is_about_a_couple(words, topic) {
    (subjects, subjects)
  } else {
    (subjects, objects)
  }
}

// In "what disgusted the heroine?", the one who does the feeling comes after the key word.
fn one_affected(words: [Text]) -> Thing? {
  start = if words is ["why", ..] { 1 } else { 0 }
  asked = if words is [_, .., "why"] { words[start..words.size - 1] } else { words[start..] }
  ["what" | "who", "disgusted" | "revolted" | "bored" | "delighted", ..] = asked else return none
  plain.name(asked[2..])
}

// "Who was the woman he loved?" looks like a passive, but it's he who does the loving.
fn lover_in_clause(words: [Text], things: [Thing?], at: Size) -> Thing? {
  match (words[..at + 1], things[..at]) {
    ([.., "loved"], [.., some(_), lover]) => lover
    ([.., "the", _, "loved"], [.., some(_), _, lover]) => lover
    else => none
  }
}

// All of a list of names, or else the last, as in "does the butler know who she loves?"
fn subjects_in(words: [Text], things: [Thing?]) -> List<Thing> {
  first = things.find_where(thing => thing is not none) else return []
  found = things.filter_map(thing => thing)
  if words[first..].any(word => word is "and" | "or") { found } else { copy found.last_items(1) }
}

// She answers "this or that?" as she would "which?"
fn objects_in(words: [Text], things: [Thing?]) -> List<Thing> {
  if words.has("or") { [] } else { things.filter_map(thing => thing) }
}

// "Are she and the butler in love?" means with each other, but "who do she and he love?" doesn't.
fn is_about_a_couple(words: [Text], topic: Topic) -> Bool {
  sentence = words.join(" ")
  if sentence.contains("each other") or sentence.contains("one another") { return true }
  topic is :love | :marriage
    and not words.any(word => word == "or" or vocabulary.is_word_for_anyone(word))
}

// Whether the key word is used as in "is she loved?" or "who's she loved by?"
fn is_passive(words: [Text], at: Size) -> Bool {
  require at < words.size

  if not vocabulary.is_participle(words[at]) { return false }
  helper =
    words[..at].last_where(word => thing_called(word) is none and not vocabulary.is_filler(word))
  if helper is some(verb) and verb is "has" | "have" | "had" { return false }
  (helper is some(word) and vocabulary.is_form_of_be(word))
    or words[at + 1..].first_where(word => word is not "at" | "to") == "by"
}

// Returns the topic and the position of its key word.
fn find_topic(words: [Text], things: [Thing?]) -> (Topic, Size)? {
  mentions_prop = Prop.all.any(prop => things.has(prop.thing))
    or words.any(word => vocabulary.is_word_for_props(word))
  var found: (Topic, Size)? = none
  for at, word in words {
    topic = vocabulary.topic_of(word) else continue
    if topic == :props and not mentions_prop { continue }  // Its key words are too common.
    if found is some((best, _)) and Int(best) <= Int(topic) { continue }
    found = (topic, at)
  }

  found
}
