// Reads any question by its key words and their order.
pub module

import ../film { Prop, Thing }
import ../question { Mention, Sides, Topic, Topical }
import ./names { Word }
import ./sentence { Sentence }
import ./vocabulary

// A question, split at its key word.
data Clause { before: [Word], key_word: Str, after: [Word] }

pub fn parse(typed: Sentence) -> Topical? {
  words = names.in_context(typed.words)
  var mentions = names.mentions_in(words)

  // She goes by a word's place, so after "the" even a closing "why" seems to name something.
  if typed.closing_why is not none and words is [.., last] and vocabulary.is_article(last.text) {
    mentions.push(Mention { thing: none, word: "why" })
  }

  (topic, at) = find_topic(words) else {
    if mentions.all(mention => mention.thing is none) { return none }
    return Topical { topic: :anything, mentions }
  }

  wants_declarations = topic == :love and words.any(word => vocabulary.is_declaring(word.text))

  // "A declaration of love" names no thing for her to deny.
  if wants_declarations {
    mentions.retain(mention => not vocabulary.is_declaring(mention.word))
  }

  clause = Clause { before: words[..at], key_word: words[at].text, after: words[at + 1..] }
  Topical { topic, mentions, sides: find_sides(typed.words, clause, topic), wants_declarations }
}

// Returns the topic and the position of its first key word.
fn find_topic(words: [Word]) -> (Topic, Size)? {
  mentions_prop = words.any(word => speaks_of_props(word))
  var found: (Topic, Size)? = none
  for at, word in words {
    topic = vocabulary.topic_of(word.text) else continue
    if topic == :props and not mentions_prop { continue }  // Its key words are too common.
    if found is some((best, _)) and Int(best) <= Int(topic) { continue }
    found = (topic, at)
  }

  found
}

fn speaks_of_props(word: Word) -> Bool {
  some(thing) = word.thing else return vocabulary.is_word_for_props(word.text)
  Prop.all.any(prop => prop.thing == thing)
}

// Each reading comes before any that would also take its questions, and get them wrong.
fn find_sides(words: [Text], clause: Clause, topic: Topic) -> Sides {
  // "What disgusted the heroine?" has the order of an active.
  if feeler_at_end(words) is some(feeler) { return Sides { who: [feeler] } }

  // "Who was the woman he loved?" looks like a passive.
  if clause.second_of_two_names() is some(lover) {
    return Sides { who: [lover], whom: objects_in(clause.after) }
  }

  // "Are she and the butler loved?" looks like a question about a couple.
  if clause.is_passive() { return clause.passive_sides() }

  // An active would put a couple on one side only.
  active = Sides { who: subjects_in(clause.before), whom: objects_in(clause.after) }
  if couple_in(active, words, topic) is some(couple) { return Sides { who: couple, whom: couple } }

  active
}

// In "what disgusted the heroine?", the one who does the feeling comes after the key word.
fn feeler_at_end(words: [Text]) -> Thing? {
  ["what" | "who", "disgusted" | "revolted" | "bored" | "delighted", ..] = words else return none
  names.single(words[2..])
}

// Of two names straight before "loved", with at most "the" between them, the second does the
// loving.
fn Clause.second_of_two_names(self) -> Thing? {
  if @key_word != "loved" { return none }
  match @before {
    [.., first, Word { text: "the", .. }, second] if first.thing is not none => second.thing
    [.., first, second] if first.thing is not none => second.thing
    else => none
  }
}

// Whether the key word is used as in "is she loved?" or "who's she loved by?"
fn Clause.is_passive(self) -> Bool {
  if not vocabulary.is_participle(@key_word) { return false }
  helper =
    @before.last_where(word => word.as_name() is none and not vocabulary.is_filler(word.text))
  if helper is some(verb) and verb.text is "has" | "have" | "had" { return false }
  (helper is some(word) and vocabulary.is_form_of_be(word.text))
    or @after.first_where(word => word.text is not "at" | "to")?.text == "by"
}

fn Clause.passive_sides(self) -> Sides {
  by_at = @after.find_where(word => word.text == "by") else @after.size
  subjects = subjects_in(@before)

  // "What was said to her?" has no name before its key word.
  whom = if subjects.is_empty() { objects_in(@after[..by_at]) } else { subjects }
  Sides { who: objects_in(@after[by_at..]), whom }
}

// Those who are asked about with each other, as in "is there love between her and the butler?" or
// "are she and the butler in love?"
fn couple_in(active: Sides, words: [Text], topic: Topic) -> List<Thing>? {
  match (active.who, active.whom) {
    ([], [_, _, ..]) if words.has("between") => active.whom
    ([_, _, ..], []) if means_each_other(words, topic) => active.who
    else => none
  }
}

// "Are she and the butler in love?" means with each other, but "who do she and he love?" doesn't.
fn means_each_other(words: [Text], topic: Topic) -> Bool {
  joined = words.join(" ")
  if joined.contains("each other") or joined.contains("one another") { return true }
  topic is :love | :marriage
    and not words.any(word => word == "or" or vocabulary.is_word_for_anyone(word))
}

// All of a list of names, or else the last, as in "does the butler know who she loves?"
fn subjects_in(words: [Word]) -> List<Thing> {
  first = words.find_where(word => word.thing is not none) else return []
  found = words.filter_map(word => word.thing)
  if words[first..].any(word => word.text is "and" | "or") {
    found
  } else {
    copy found.last_items(1)
  }
}

// She answers "this or that?" as she would "which?"
fn objects_in(words: [Word]) -> List<Thing> {
  if words.any(word => word.text == "or") { [] } else { words.filter_map(word => word.thing) }
}
