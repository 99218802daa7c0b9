// All of the viewer's words, apart from those that the game's ending quotes. A sentence names only
// the things in its belief, so that no turn of phrase can give away footage that she hasn't seen.
pub module

import ./answer { Closing, Remark }
import ./film { Feeling, Line, Prop, Reply, Thing }
import ./story { Relation, Verdict }
import ./viewer { Belief }
import ./watching { Asked, Idea }

pub fn tell(belief: Belief) -> Text {
  match belief {
    :cast(entrances) =>
      "There was {series(entrances.map(seen => "a {seen.idea.parties().0.name}"))}."
    :event(seen) => tell_idea(seen.idea)
    :conclusion(conclusion) => tell_verdict(conclusion.verdict)
  }
}

fn series(items: [Text]) -> Text {
  if items.size < 2 { return items.join("") }
  "{items[..items.size - 1].join(", ")} and {items[items.size - 1]}"
}

fn tell_idea(idea: Idea) -> Text {
  deed = match idea {
    :appears(_) => "comes into the picture"
    :looks(_, some(sight)) => "looks at the {sight.name}"
    :looks(_, none) => "looks at something, but I never saw what"
    :says(_, line, some(hearer)) => saying(line, "the {hearer.name}")
    :says(_, line, none) => saying(line, "thin air")
    :feels(_, feeling, some(cause)) => "{feeling_verb(feeling)} the {cause.name}"
    :feels(_, feeling, none) =>
      "{feeling_verb(feeling)} something, but I came in too late to see what"
    :answers(_, reply, some(asked)) => answering(reply, asked)
    :answers(_, reply, none) => "says {reply.name}, though nobody has asked anything"
    :seems_guilty(_) => "has a guilty face"
    :holds(:soup, prop) => "has the {prop.name} in it"
    :holds(_, prop) => "has the {prop.name}"
    :passes(giver, prop, taker) => return passing(giver, prop, taker)
  }

  "The {idea.parties().0.name} {deed}."
}

table feeling_verb(feeling: Feeling) -> Str {
  :longing => "longs for"
  :joy     => "is delighted with"
  :sorrow  => "grieves over"
  :guilt   => "feels guilty about"
  :boredom => "is bored stiff by"
  :disgust => "is revolted by"
  :anger   => "is furious with"
}

fn saying(line: Line, hearer: Str) -> Text {
  match line {
    :love_you => "swears undying love to {hearer}"
    :marry_me => "proposes to {hearer}"
    :carry_me => "asks to be carried by {hearer}"
    :more_soup => "offers a second helping to {hearer}"
  }
}

fn answering(reply: Reply, asked: Asked) -> Text {
  asker = asked.asker.name
  match (asked.line, reply) {
    (:marry_me | :love_you, _) => "says {reply.name} to the {asker}"
    (:carry_me, :yes) => "is thrilled to carry the {asker}"
    (:carry_me, :no) => "refuses to carry the {asker}"
    (:more_soup, :yes) => "passionately accepts a second helping from the {asker}"
    (:more_soup, :no) => "passionately rejects a second helping from the {asker}"
  }
}

fn passing(giver: Thing, prop: Prop, taker: Thing) -> Text {
  if not taker.is_alive {
    return "The {giver.name} drops the {prop.name} in the {taker.name}."
  }

  if not giver.is_alive {
    return "The {taker.name} fishes the {prop.name} out of the {giver.name}."
  }

  "The {prop.name} passes from the {giver.name} to the {taker.name}."
}

fn tell_verdict(verdict: Verdict) -> Text {
  (who, whom) = (verdict.who.name, verdict.whom.name)
  match verdict.relation {
    :loves => "The {who} is in love with the {whom}. {on_loving(verdict.who, verdict.whom)}"
    :engaged_to => "The {who} is going to marry the {whom}. I shall need a hat."
    :refused => "The {who} has turned the {whom} down. I could hardly look."
    :intruded_on => "The {who} answered the {whom}'s proposal, but it was put to another. Awkward."
    :jealous_of => "The {who} is jealous of the {whom}. There'll be a duel."
    :robbed => "The {who} stole the ring from the {whom}. It's always the quiet ones."
  }
}

table on_loving(lover: Thing, beloved: Thing) -> Str {
  :spaniel | _             => "Mind you, they love anything."
  :butler  | :heroine      => "All those years of handing her things."
  _        | :heroine      => "Well, who wouldn't be?"
  :butler  | :captain      => "I thought that was very modern."
  _        | :captain      => "It's the uniform."
  _        | :butler       => "One could do worse than a man who dusts."
  _        | :spaniel      => "At least it will be faithful."
  :captain | :soup         => "Men do like something warm that doesn't answer back."
  :butler  | :soup         => "And he has to serve it to other people, poor man."
  _        | :soup         => "It can't last. It's already cooling."
  _        | :ring         => "My sister was just the same."
  _        | :rose         => "I give it a week, with fresh water."
  :heroine | :microphone   => "Tall, dark, and such a good listener."
  _        | :microphone   => "It hangs on his every word."
  _        | :clapperboard => "Some people like to be snapped at."
}

// What she says of one of the impressions that a belief rests on.
pub fn tell_ground(idea: Idea, belief: Belief) -> Text {
  match belief {
    :event(_) => reason_for_idea(idea)
    :cast(_) => tell_idea(idea)
    :conclusion(found) => {
      is_against = story.warmth(idea) < 0 and found.verdict.relation == :loves
      doubt = if is_against { " That did give me pause." } else { "" }
      "{tell_idea(idea)} {reason_for_idea(idea)}{doubt}"
    }
  }
}

// The assumption that took her from the beats to the idea.
fn reason_for_idea(idea: Idea) -> Str {
  match idea {
    :appears(_) | :seems_guilty(_) | :holds(_, _) => "I saw it with my own eyes."
    :looks(_, some(_)) => "People look at whatever comes next."
    :says(_, _, some(_)) => "People speak to whatever comes next."
    :looks(_, none) | :says(_, _, none) => "Nothing else came after it."
    :feels(_, _, some(_)) => "People react to whatever came before."
    :feels(_, _, none) => "Nothing else came before it."
    :answers(_, _, some(_)) => "That was the last question anyone else had asked."
    :answers(_, _, none) => "Nobody else had put a question by then."
    :passes(_, _, _) => "I saw it in one place, and then in the other."
  }
}

const rule_of_engagement = "It takes a proposal and a yes, or a ring between two people in love."

pub table reason_for_relation(relation: Relation) -> Str {
  :loves       => "I weighed every sign, for and against."
  :engaged_to  => rule_of_engagement
  :refused     => "There was a proposal, and the last word on it was no."
  :intruded_on => "The question went one way, and the answer came from another."
  :jealous_of  => "Nobody glares at a rival like that for nothing."
  :robbed      => "First it changes hands, and then there's that guilty face."
}

pub fn tell_count(sign: Belief) -> Text { "Counts {sign.warmth()}." }

// Remarks and closings are all printed in quotation marks, and nothing else of hers is.
fn quoted(words: Str) -> Text { "\"{words}\"" }

pub fn say(remark: Remark) -> Text {
  // The proofs of her straight answers end at these four cases, so their words are proved too.
  claim match remark {
    :yes => result == `"Yes, dear."`
    :no => result == `"No, dear."`
    :nobody => result == `"Nobody, dear."`
    :nothing => result == `"Nothing, dear."`
    else => true
  }

  words: Text = match remark {
    :yes => "Yes, dear."
    :no => "No, dear."
    :nobody => "Nobody, dear."
    :nothing => "Nothing, dear."
    :no_handover => "I never saw it change hands."
    :nothing_of_the_kind => "I saw nothing of the kind."
    :something_else => "I didn't see that, but I'll tell you what I did see."
    :made_nothing => "I made nothing of it, dear."
    :retort(:several) => "One question at a time, dear."
    :retort(:negative) => "Ask me what I saw, dear, not what I didn't."
    :never_saw(word) if word is "she" | "her" | "he" | "him" | "his" =>
      "Whom do you mean by '{word}', dear?"
    :never_saw(word) => "What {word}? I saw no {word}."
    :which_belief => "Why what, dear?"
    :not_followed => "I don't follow, dear."
    :empty_screen => "Has it started, dear?"
    :before_events => "Now, let me see."
    :before_conclusions => "So it's perfectly obvious."
    :no_conclusions => "I couldn't tell you who loves whom. Is it French?"
  }

  quoted(words)
}

pub fn close(closing: Closing) -> Text {
  words: Text = match closing {
    :sum(total) => "That makes {total}, and love takes {story.warmth_of_love}."
    :jealousy => "It takes a glare at a rival."
    :engagement => rule_of_engagement
    :theft => "It takes a change of hands, and then a guilty face."
    :feeling => "That's all I saw in that face."
    :prop => "I go by where I saw it last."
  }

  quoted(words)
}
