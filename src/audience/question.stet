// Understands a question by its key words, and picks out the beliefs that answer it.
pub module

import ./bearing_out { is_straight }
import ./film { Prop, Thing }
import ./plain { Plain }
import ./reading/vocabulary { thing_called }
import ./story { Verdict }
import ./straight
import ./viewer { Belief }
import ./watching { Idea, Impression }

pub type Topic = jealousy | theft | marriage | love | feeling | looking | speech | props | anything

// A thing, and the editor's word for it. If she hasn't seen it, the word is all that she may use.
// `thing` is none if she doesn't know the word, as in "the vicar".
pub data Name { thing: Thing?, word: Text }

fn Name.is_in(self, belief: Belief) -> Bool { @thing is some(thing) and belief.mentions(thing) }

// In "does the butler love the soup?", `who` has the butler and `whom` has the soup. An empty side
// stands for anyone, and a couple are both on both sides. `named` has everything that's mentioned.
pub data Question {
  topic: Topic,
  named: List<Name>,
  who: List<Thing> = [],
  whom: List<Thing> = [],
  wants_declarations: Bool = false,  // As in "did he say he loved her?"
  flaw: Flaw? = none,
  plain: Plain? = none,  // If there is one, she answers it and ignores the topic.
}

// What makes her turn a question away, whatever is in the cut.
pub table Flaw | retort: Str {
  several      | "One question at a time, dear."
  negative     | "Ask me what I saw, dear, not what I didn't."
}

// What she says first, if anything, and then the positions of the beliefs that she gives. Only her
// reasons for a no have a closing.
pub data Answer { remark: Text?, beliefs: List<Size>, closing: Closing? = none }

// She ends with the sum of the signs of love that she has listed, or else with set words.
pub type Closing = sum(Int) | words(Text)

pub fn thing_at(words: [Text], at: Size) -> Thing? {
  word = try words.get(at)
  if word == "her" and is_before_a_name(words, at) { none } else { thing_called(word) }
}

fn is_before_a_name(words: [Text], at: Size) -> Bool {
  words.get(at + 1) is some(next) and thing_called(next) is not none
}

// What each word of a whole question names. "His" is the captain only as its first name, and not
// in "does she return his love?" or "his ring".
fn things_by_word(words: [Text]) -> List<Thing?> {
  var things = List.filled_by(words.size, at => thing_at(words, at))
  first = words.find_where(word => word == "his" or thing_called(word) is not none)
  if first is some(at) and words[at] == "his" and not is_before_a_name(words, at) {
    things[at] = :captain
  }

  things
}

// Whether the word seems to name something, as "vicar" does in "the vicar". In "the handsome
// captain", "handsome" doesn't.
fn is_strange_noun(words: [Text], at: Size) -> Bool {
  require at < words.size

  at > 0
    and words[at - 1] is "a" | "an" | "the"
    and vocabulary.topic_of(words[at]) is none
    and not vocabulary.is_idiom(words[at])
    and thing_called(words[at]) is none
    and thing_at(words, at + 1) is none
}

fn names_in(words: [Text], things: [Thing?]) -> List<Name> {
  var names = List<Name>()
  for at, word in words {
    thing = things[at]
    if thing is not none or is_strange_noun(words, at) { names.push(Name { thing, word }) }
  }

  names
}

pub fn parse(words: [Text]) -> Question? {
  things = things_by_word(words)
  var named = names_in(words, things)
  (topic, at) = find_topic(words, things) else {
    if named.all(name => name.thing is none) { return none }
    return Question { topic: :anything, named }
  }

  wants_declarations = topic == :love and words.any(word => vocabulary.is_declaring(word))

  // "A declaration of love" names no thing for her to deny.
  if wants_declarations { named.retain(name => not vocabulary.is_declaring(name.word)) }

  (who, whom) = sides(words, things, topic, at)
  Question { topic, named, who, whom, wants_declarations }
}

// The `who` and the `whom` of a question whose key word is `words[at]`.
fn sides(words: [Text], things: [Thing?], topic: Topic, at: Size) -> (List<Thing>, List<Thing>) {
  subjects = subjects_in(words[..at], things[..at])
  objects = objects_in(words[at..], things[at..])
  if one_affected(words) is some(feeler) {
    ([feeler], [])
  } else if lover_in_clause(words, things, at) is some(lover) {
    ([lover], objects)
  } else if is_passive(words, at) {
    by_at = at + (words[at..].find("by") else words.size - at)

    // "What was said to her?" has no name before its key word.
    whom = if subjects.is_empty() {
      objects_in(words[at..by_at], things[at..by_at])
    } else {
      subjects
    }

    (objects_in(words[by_at..], things[by_at..]), whom)
  } else if subjects.is_empty() and objects.size > 1 and words.has("between") {
    (objects, objects)
  } else if subjects.size > 1 and objects.is_empty() and is_about_a_couple(words, topic) {
    (subjects, subjects)
  } else {
    (subjects, objects)
  }
}

// In "what disgusted the heroine?", the one who does the feeling comes after the key word.
fn one_affected(words: [Text]) -> Thing? {
  start = if words is ["why", ..] { 1 } else { 0 }
  asked = if words is [_, .., "why"] { words[start..words.size - 1] } else { words[start..] }
  ["what" | "who", "disgusted" | "revolted" | "bored" | "delighted", ..] = asked else return none
  plain.name(asked[2..])
}

// "Who was the woman he loved?" looks like a passive, but it's he who does the loving.
fn lover_in_clause(words: [Text], things: [Thing?], at: Size) -> Thing? {
  match (words[..at + 1], things[..at]) {
    ([.., "loved"], [.., some(_), lover]) => lover
    ([.., "the", _, "loved"], [.., some(_), _, lover]) => lover
    else => none
  }
}

// All of a list of names, or else the last, as in "does the butler know who she loves?"
fn subjects_in(words: [Text], things: [Thing?]) -> List<Thing> {
  first = things.find_where(thing => thing is not none) else return []
  found = things.filter_map(thing => thing)
  if words[first..].any(word => word is "and" | "or") { found } else { copy found.last_items(1) }
}

// She answers "this or that?" as she would "which?"
fn objects_in(words: [Text], things: [Thing?]) -> List<Thing> {
  if words.has("or") { [] } else { things.filter_map(thing => thing) }
}

// "Are she and the butler in love?" means with each other, but "who do she and he love?" doesn't.
fn is_about_a_couple(words: [Text], topic: Topic) -> Bool {
  sentence = words.join(" ")
  if sentence.contains("each other") or sentence.contains("one another") { return true }
  topic is :love | :marriage
    and not words.any(word => word == "or" or vocabulary.is_word_for_anyone(word))
}

// Whether the key word is used as in "is she loved?" or "who's she loved by?"
fn is_passive(words: [Text], at: Size) -> Bool {
  require at < words.size

  if not vocabulary.is_participle(words[at]) { return false }
  helper =
    words[..at].last_where(word => thing_called(word) is none and not vocabulary.is_filler(word))
  if helper is some(verb) and verb is "has" | "have" | "had" { return false }
  (helper is some(word) and vocabulary.is_form_of_be(word))
    or words[at + 1..].first_where(word => word is not "at" | "to") == "by"
}

// Returns the topic and the position of its key word. Earlier topics win, so that "does he look
// angry?" is about a feeling.
fn find_topic(words: [Text], things: [Thing?]) -> (Topic, Size)? {
  mentions_prop = Prop.all.any(prop => things.has(prop.thing))
    or words.any(word => vocabulary.is_word_for_props(word))
  var found: (Topic, Size)? = none
  for at, word in words {
    topic = vocabulary.topic_of(word) else continue
    if topic == :props and not mentions_prop { continue }  // Its key words are too common.
    if found is some((best, _)) and Int(best) <= Int(topic) { continue }
    found = (topic, at)
  }

  found
}

spec fn is_unseen(name: Name, beliefs: [Belief]) -> Bool {
  not (name.thing is some(thing) and beliefs.any(belief => belief.mentions(thing)))
}

pub fn Question.answer(self, beliefs: [Belief], wants_reasons: Bool) -> Answer {
  claim every index in result.beliefs { index < beliefs.size }
  claim if @flaw is some(flaw) { result == Answer { remark: flaw.retort, beliefs: [] } }

  // A leading question, about something that she never saw, gets no beliefs out of her. Her remark
  // comes from the word for the first such thing, whether or not that was ever filmed.
  claim if @named.first_where(name => is_unseen(name, beliefs)) is some(first) {
    result.beliefs.is_empty() and (@flaw is not none or result.remark == never_saw(first.word))
  }

  // Any other plain question gets the answer that her retelling bears out.
  claim if @plain is some(asked)
      and @flaw is none
      and not @named.any(name => is_unseen(name, beliefs)) {
    is_straight(result, asked, beliefs, wants_reasons)
  }

  if @flaw is some(flaw) { return Answer { remark: flaw.retort, beliefs: [] } }
  for name in @named {
    if not beliefs.any(belief => name.is_in(belief)) {
      return Answer { remark: never_saw(name.word), beliefs: [] }
    }
  }

  if @plain is some(asked) { return straight.answer(asked, beliefs, wants_reasons) }

  exact = @find_answers(beliefs)
  if @topic == :props
      and not exact.any(
        index => beliefs[index] is :event(Impression { idea: :passes(_, _, _), .. })
      ) {
    return Answer { remark: "I never saw it change hands.", beliefs: exact }
  }

  if not exact.is_empty() { return Answer { remark: none, beliefs: exact } }

  // If the heroine doesn't love the captain, the editor will want to know whom she does love.
  near = Question { ..self, whom: [] }.find_answers(beliefs)
  Answer {
    remark: if near.is_empty() {
      "I saw nothing of the kind."
    } else {
      "I didn't see that, but I'll tell you what I did see."
    },
    beliefs: near,
  }
}

fn never_saw(word: Str) -> Text {
  if word is "she" | "her" | "he" | "him" | "his" { return "Whom do you mean by '{word}', dear?" }
  "What {word}? I saw no {word}."
}

fn Question.names(self, thing: Thing) -> Bool { @named.any(name => name.thing == thing) }

fn Question.find_answers(self, beliefs: [Belief]) -> List<Size> {
  viewer.positions_where(beliefs, belief => @is_answered_by(belief))
}

fn Question.is_answered_by(self, belief: Belief) -> Bool {
  if @topic == :anything { return @named.all(name => name.is_in(belief)) }
  match belief {
    :cast(_) => false
    :event(seen) => @fits_idea(seen.idea)
    :conclusion(conclusion) => @fits_verdict(conclusion.verdict)
  }
}

fn Question.fits_idea(self, idea: Idea) -> Bool {
  (who, whom) = idea.parties()
  match (@topic, idea) {
    (:feeling, :feels(_, _, _)) | (:looking, :looks(_, _)) => @runs(who, whom)
    (:speech, :says(_, _, _) | :answers(_, _, _)) => @runs(who, whom)
    (:love, :says(_, :love_you, _)) => @wants_declarations and @runs(who, whom)
    (:marriage, :says(_, :marry_me, _)) => @joins(who, whom)
    (:props, :holds(_, prop) | :passes(_, prop, _)) =>
      @names(prop.thing) or @named.all(name => name.thing is some(thing) and idea.mentions(thing))
    else => false
  }
}

fn Question.fits_verdict(self, verdict: Verdict) -> Bool {
  Verdict { who, relation, whom } = verdict
  match relation {
    :loves => @topic is :love | :feeling and @runs(who, whom)
    :jealous_of => @topic is :jealousy | :feeling and @runs(who, whom)
    :engaged_to | :refused | :intruded_on => @topic == :marriage and @joins(who, whom)
    :robbed => @topic == :theft or (@topic == :props and @names(:ring))
  }
}

// Whether the question could be about something that goes from `from` to `to`.
fn Question.runs(self, from: Thing?, to: Thing?) -> Bool {
  admits(@who, from) and admits(@whom, to)
}

fn admits(side: [Thing], party: Thing?) -> Bool {
  side.is_empty() or (party is some(thing) and side.has(thing))
}

fn Question.joins(self, one: Thing?, other: Thing?) -> Bool {
  @runs(one, other) or @runs(other, one)
}
