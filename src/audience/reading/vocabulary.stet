// The words that she knows, with a table for each kind. A table takes a word by itself, so what it
// means beside other words is left to the caller.
import ../film { Feeling, Thing }
import ../question { Topic }

pub table thing_called(word: Str) -> Thing? {
  "heroine" or "she" or "her" or "woman" or "lady" or "girl" => :heroine
  "captain" or "he" or "him" or "hero" or "suitor" => :captain
  "butler" or "servant"                     => :butler
  "spaniel" or "dog"                        => :spaniel
  "soup" or "bowl"                          => :soup
  "ring"                                    => :ring
  "rose" or "flower"                        => :rose
  "microphone" or "mic" or "mike" or "boom" => :microphone
  "clapperboard" or "clapper" or "slate"    => :clapperboard
  else                                      => none
}

pub table topic_of(key_word: Str) -> Topic? {
  "jealous" or "jealousy" or "rival"  => :jealousy
  "steal" or "steals" or "stole" or "stolen" or "thief" or "theft" => :theft
  "rob" or "robbed"                   => :theft
  "marry" or "marries" or "married" or "marrying" or "marriage" => :marriage
  "wedding" or "engaged" or "engagement" or "propose" or "proposes" => :marriage
  "proposed" or "proposal"            => :marriage
  "love" or "loves" or "loved" or "loving" or "adore" or "adores" => :love
  "fancy" or "fancies"                => :love
  "feel" or "feels" or "felt" or "feeling" or "feelings" or "react" => :feeling
  "reacts" or "reacting" or "like" or "likes" or "want" or "wants" => :feeling
  "long" or "longs" or "longing" or "hate" or "hates" or "happy" => :feeling
  "delighted" or "smile" or "smiling" or "sad" or "cry" or "crying" => :feeling
  "weep" or "weeping" or "grieve" or "guilty" or "bored" or "revolted" => :feeling
  "disgusted" or "angry" or "furious" => :feeling
  "look" or "looks" or "looked" or "looking" or "glance" or "glances" => :looking
  "stare" or "stares" or "staring"    => :looking
  "say" or "says" or "said" or "ask" or "asks" or "asked" or "answer" => :speech
  "answers" or "answered" or "speak" or "speaks" or "offer" or "offers" => :speech
  "accept" or "accepts" or "accepted" or "refuse" or "refuses" => :speech
  "refused"                           => :speech
  "has" or "have" or "had" or "hold" or "holds" or "holding" or "give" => :props
  "gives" or "gave" or "got" or "took" or "where" or "hands" or "prop" => :props
  "props"                             => :props
  "happen" or "happens" or "happened" or "story" or "scene" or "think" => :anything
  "see"                               => :anything
  else                                => none
}

pub table feeling_called(word: Str) -> Feeling? {
  "happy"     => :joy
  "sad"       => :sorrow
  "angry"     => :anger
  "bored"     => :boredom
  "disgusted" => :disgust
  "guilty"    => :guilt
  else        => none
}

pub table is_article(word: Str) -> Bool {
  "a" or "an" or "the" => true
  else                 => false
}

// These name no thing after an article, as in "the end".
pub table is_idiom(word: Str) -> Bool {
  "end" or "ending" or "start" or "beginning" or "opening" or "middle" => true
  "rest" or "film" or "movie" or "picture" or "plot" or "cut" or "shot" => true
  "first" or "second" or "next" or "last" or "whole" or "same" or "very" => true
  "one" or "two" or "couple" or "pair" or "lover" or "lovers" or "other" => true
  "most" or "lot" or "bit" or "little" or "way" or "matter" or "question" => true
  "reason" => true
  else     => false
}

pub table is_declaring(word: Str) -> Bool {
  "say" or "says" or "said" or "saying" or "declare" or "declares" => true
  "declared" or "declaring" or "declaration" or "declarations" or "swear" => true
  "swears" or "swore" or "sworn" or "swearing" => true
  else                                         => false
}

pub table is_word_for_props(word: Str) -> Bool {
  "hands" or "prop" or "props" or "holding" => true
  else                                      => false
}

pub table is_word_for_anyone(word: Str) -> Bool {
  "who" or "whom" or "what" or "which" or "anyone" or "anybody" => true
  "anything" or "someone" or "somebody" or "something" => true
  else => false
}

// The key words that a passive turns around. One who is "revolted by" something still does the
// feeling, so no feeling is among them.
pub table is_participle(word: Str) -> Bool {
  "loved" or "looked" or "asked" or "answered" or "accepted" or "refused" => true
  "said" or "proposed" => true
  else                 => false
}

pub table is_form_of_be(word: Str) -> Bool {
  "is" or "are" or "was" or "were" or "be" or "been" or "being" or "isn" => true
  "aren" or "wasn" or "weren" => true
  else                        => false
}

// These may come between a form of "be" and its participle, as names may.
pub table is_filler(word: Str) -> Bool {
  "the" or "a" or "and" or "or" or "both" or "not" or "t" or "ever" => true
  "still" or "really" or "truly" or "her" => true
  else                                    => false
}

// An apostrophe ends a word, so "isn't" comes as "isn" and "t".
pub table affirmative(word: Str) -> Str? {
  "isn"   => "is"
  "wasn"  => "was"
  "aren"  => "are"
  "doesn" => "does"
  "didn"  => "did"
  "won"   => "will"
  else    => none
}
