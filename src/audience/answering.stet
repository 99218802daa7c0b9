// Picks out the beliefs that answer a question.
pub module

import ./answer { Answer, Remark }
import ./bearing_out { is_straight }
import ./film { Thing }
import ./question { Mention, Question, Sides, Topical }
import ./story { Verdict }
import ./straight
import ./viewer { Belief }
import ./watching { Idea, Impression }

spec fn is_unseen(mention: Mention, beliefs: [Belief]) -> Bool {
  not (mention.thing is some(thing) and beliefs.any(belief => belief.mentions(thing)))
}

pub fn answer_to(asked: Question, beliefs: [Belief], wants_reasons: Bool) -> Answer {
  claim every index in result.beliefs { index < beliefs.size }
  claim if asked is :turned_away(flaw) { result == Answer { remark: :retort(flaw), beliefs: [] } }

  // A leading question, about something that she never saw, gets no beliefs out of her. Her remark
  // comes from the word for the first such thing, whether or not that was ever filmed.
  claim if asked is :plain(_, mentions) | :topical(Topical { mentions, .. })
      and mentions.first_where(mention => is_unseen(mention, beliefs)) is some(first) {
    result.beliefs.is_empty() and result.remark == :never_saw(first.word)
  }

  // Any other plain question gets the answer that her retelling bears out.
  claim if asked is :plain(form, mentions)
      and not mentions.any(mention => is_unseen(mention, beliefs)) {
    is_straight(result, form, beliefs, wants_reasons)
  }

  match asked {
    :turned_away(flaw) => Answer { remark: :retort(flaw), beliefs: [] }
    :plain(form, mentions) =>
      deny_unseen(mentions, beliefs) else straight.answer_to(form, beliefs, wants_reasons)
    :topical(topical) => deny_unseen(topical.mentions, beliefs) else by_topic(topical, beliefs)
  }
}

// Her answer if the question mentions anything that she never saw.
fn deny_unseen(mentions: [Mention], beliefs: [Belief]) -> Answer? {
  first = try mentions.first_where(mention => not beliefs.any(belief => is_in(mention, belief)))
  Answer { remark: :never_saw(first.word), beliefs: [] }
}

fn is_in(mention: Mention, belief: Belief) -> Bool {
  mention.thing is some(thing) and belief.mentions(thing)
}

fn by_topic(asked: Topical, beliefs: [Belief]) -> Answer {
  exact = find_answers(asked, beliefs)
  if asked.topic == :props
      and not exact.any(
        index => beliefs[index] is :event(Impression { idea: :passes(_, _, _), .. })
      ) {
    return Answer { remark: :no_handover, beliefs: exact }
  }

  if not exact.is_empty() { return Answer { remark: none, beliefs: exact } }

  // If the heroine doesn't love the captain, the editor will want to know whom she does love.
  near = find_answers(Topical { ..asked, sides: Sides { who: asked.sides.who } }, beliefs)
  remark: Remark = if near.is_empty() { :nothing_of_the_kind } else { :something_else }
  Answer { remark, beliefs: near }
}

fn find_answers(asked: Topical, beliefs: [Belief]) -> List<Size> {
  viewer.positions_where(beliefs, belief => is_answered_by(asked, belief))
}

fn is_answered_by(asked: Topical, belief: Belief) -> Bool {
  if asked.topic == :anything { return asked.mentions.all(mention => is_in(mention, belief)) }
  match belief {
    :cast(_) => false
    :event(seen) => fits_idea(asked, seen.idea)
    :conclusion(conclusion) => fits_verdict(asked, conclusion.verdict)
  }
}

fn fits_idea(asked: Topical, idea: Idea) -> Bool {
  (who, whom) = idea.parties()
  match (asked.topic, idea) {
    (:feeling, :feels(_, _, _)) | (:looking, :looks(_, _)) => runs(asked.sides, who, whom)
    (:speech, :says(_, _, _) | :answers(_, _, _)) => runs(asked.sides, who, whom)
    (:love, :says(_, :love_you, _)) => asked.wants_declarations and runs(asked.sides, who, whom)
    (:marriage, :says(_, :marry_me, _)) => joins(asked.sides, who, whom)
    (:props, :holds(_, prop) | :passes(_, prop, _)) => is_about(asked, prop.thing)
      or asked.mentions.all(mention => mention.thing is some(thing) and idea.mentions(thing))
    else => false
  }
}

fn fits_verdict(asked: Topical, verdict: Verdict) -> Bool {
  Verdict { who, relation, whom } = verdict
  match relation {
    :loves => asked.topic is :love | :feeling and runs(asked.sides, who, whom)
    :jealous_of => asked.topic is :jealousy | :feeling and runs(asked.sides, who, whom)
    :engaged_to | :refused | :intruded_on =>
      asked.topic == :marriage and joins(asked.sides, who, whom)
    :robbed => asked.topic == :theft or (asked.topic == :props and is_about(asked, :ring))
  }
}

fn is_about(asked: Topical, thing: Thing) -> Bool {
  asked.mentions.any(mention => mention.thing == thing)
}

// Whether the question could be about something that goes from `from` to `to`.
fn runs(sides: Sides, from: Thing?, to: Thing?) -> Bool {
  admits(sides.who, from) and admits(sides.whom, to)
}

fn admits(side: [Thing], party: Thing?) -> Bool {
  side.is_empty() or (party is some(thing) and side.has(thing))
}

fn joins(sides: Sides, one: Thing?, other: Thing?) -> Bool {
  runs(sides, one, other) or runs(sides, other, one)
}
