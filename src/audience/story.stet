// The viewer's account of who loves whom, which she builds from her impressions alone.
pub module

import ./film { Feeling, Line, Thing }
import ./reasons { are_grounds, is_warranted }
import ./watching { Idea, Impression }

// Each reads from `who` to `whom`. To intrude on a suitor is to answer his proposal to another.
pub type Relation = loves | engaged_to | refused | intruded_on | jealous_of | robbed

pub data Verdict { who: Thing, relation: Relation, whom: Thing }
pub data Conclusion { verdict: Verdict, grounds: List<Impression> }

pub const warmth_of_love = 3

table warmth_of_feeling(feeling: Feeling) -> Int {
  :longing           => 3
  :joy               => 2
  :sorrow            => 1
  :guilt             => 0
  :boredom           => -2
  :disgust or :anger => -3
}

table warmth_of_line(line: Line) -> Int {
  :love_you  => 3
  :marry_me  => 2
  :carry_me  => 1
  :more_soup => 0
}

// How far an idea suggests that its first party loves its second.
pub fn warmth(idea: Idea) -> Int {
  match idea {
    :looks(_, _) => 1
    :says(_, line, _) => warmth_of_line(line)
    :feels(_, feeling, _) => warmth_of_feeling(feeling)
    :answers(_, reply, some(asked)) if asked.line == :marry_me => if reply == :yes { 2 } else { -3 }
    :passes(_, :rose, _) => 2
    :answers(_, _, _) | :passes(_, :ring, _) | :holds(_, _) | :appears(_) | :seems_guilty(_) => 0
  }
}

// Whether there are some grounds, and she really had each of those impressions.
pub spec fn rests_on(grounds: [Impression], seen: [Impression]) -> Bool {
  grounds.size > 0 and every sign in grounds { seen.has(sign) }
}

// Whether one of the grounds links the verdict's two parties, so that neither comes from nowhere.
pub spec fn links(grounds: [Impression], verdict: Verdict) -> Bool {
  any sign in grounds {
    sign.idea.parties() == (verdict.who, some(verdict.whom))
      or sign.idea.parties() == (verdict.whom, some(verdict.who))
  }
}

pub fn conclude(impressions: [Impression]) -> List<Conclusion> {
  claim every conclusion in result { rests_on(conclusion.grounds, impressions) }
  claim every conclusion in result { links(conclusion.grounds, conclusion.verdict) }
  claim every conclusion in result {
    is_warranted(conclusion.verdict, impressions)
      and are_grounds(conclusion.grounds, conclusion.verdict, impressions)
  }

  claim every verdict: Verdict {
    if is_warranted(verdict, impressions) { result.any(found => found.verdict == verdict) }
  }

  every_verdict()
    .filter_map(verdict => grounds_for(verdict, impressions)
      .map(grounds => Conclusion { verdict, grounds }))
}

fn every_verdict() -> List<Verdict> {
  claim every verdict: Verdict { result.has(verdict) }

  Relation.all.flat_map(relation => Thing.all.flat_map(who => Thing.all.map(whom => Verdict {
    who,
    relation,
    whom,
  })))
}

// The impressions that lead her to a verdict, or none if she doesn't reach it.
fn grounds_for(verdict: Verdict, seen: [Impression]) -> List<Impression>? {
  claim if result is some(grounds) { rests_on(grounds, seen) and links(grounds, verdict) }
  claim (result is not none) == is_warranted(verdict, seen)
  claim if result is some(grounds) { are_grounds(grounds, verdict, seen) }

  Verdict { who, relation, whom } = verdict
  match relation {
    :loves => love(seen, who, whom)
    :engaged_to => spoken_engagement(seen, who, whom) else silent_engagement(seen, who, whom)
    :refused => refusal(seen, who, whom)
    :intruded_on => intrusion(seen, who, whom)
    :jealous_of => jealousy(seen, who, whom)
    :robbed => theft(seen, who, whom)
  }
}

// The grounds include whatever counted against it, since she weighed that too.
fn love(seen: [Impression], lover: Thing, beloved: Thing) -> List<Impression>? {
  claim (result is not none) == reasons.is_in_love(seen, lover, beloved)
  claim if result is some(grounds) { grounds == reasons.signs_of_love(seen, lover, beloved) }

  signs =
    seen.filter(sign => sign.idea.parties() == (lover, some(beloved)) and warmth(sign.idea) != 0)
  if signs.sum(sign => warmth(sign.idea)) >= warmth_of_love { signs } else { none }
}

fn proposal(seen: [Impression], suitor: Thing, to: Thing) -> Impression? {
  seen.last_where(sign => sign.idea == :says(suitor, :marry_me, to))
}

// People may change their minds, so only the last answer to a proposal counts.
fn final_answer(seen: [Impression], who: Thing, suitor: Thing) -> Impression? {
  asked = watching.Asked { asker: suitor, line: :marry_me }
  seen.last_where(
    sign => sign.idea == :answers(who, :yes, asked) or sign.idea == :answers(who, :no, asked)
  )
}

fn is_no(answer: Impression?) -> Bool { answer?.idea is some(:answers(_, :no, _)) }

fn spoken_engagement(seen: [Impression], suitor: Thing, intended: Thing) -> List<Impression>? {
  answer = try final_answer(seen, intended, suitor)
  if is_no(answer) { none } else { [try proposal(seen, suitor, intended), answer] }
}

// Lovers need no words: it's enough that the ring's last move is from one to the other.
fn silent_engagement(seen: [Impression], suitor: Thing, intended: Thing) -> List<Impression>? {
  if is_no(final_answer(seen, intended, suitor)) { return none }
  if final_answer(seen, suitor, intended) is not none { return none }  // This is a ring given back.
  gift = try seen.last_where(sign => sign.idea is :passes(_, :ring, _))
  if gift.idea != :passes(suitor, :ring, intended) { return none }
  if guilt_after(seen, gift, intended) is not none { return none }  // This is a ring stolen.
  (try love(seen, suitor, intended)) + (try love(seen, intended, suitor)) + [gift]
}

fn refusal(seen: [Impression], intended: Thing, suitor: Thing) -> List<Impression>? {
  answer = try final_answer(seen, intended, suitor)
  if is_no(answer) { [try proposal(seen, suitor, intended), answer] } else { none }
}

fn intrusion(seen: [Impression], intruder: Thing, suitor: Thing) -> List<Impression>? {
  answer = try final_answer(seen, intruder, suitor)
  if proposal(seen, suitor, intruder) is not none { return none }
  for intended in Thing.all {
    if proposal(seen, suitor, intended) is some(question) { return [question, answer] }
  }

  none
}

// Anger is jealousy if it's aimed at a rival: one who loves, or is loved by, one's own beloved.
fn jealousy(seen: [Impression], who: Thing, rival: Thing) -> List<Impression>? {
  glare = try seen.first_where(sign => sign.idea == :feels(who, :anger, rival))
  for beloved in Thing.all {
    own_love = love(seen, who, beloved) else continue
    rival_love = (love(seen, beloved, rival) else love(seen, rival, beloved)) else continue
    return own_love + rival_love + [glare]
  }

  none
}

// Whoever comes by the ring, and then looks guilty, has stolen it.
fn theft(seen: [Impression], thief: Thing, victim: Thing) -> List<Impression>? {
  taking = try seen.first_where(sign => sign.idea == :passes(victim, :ring, thief))
  [taking, try guilt_after(seen, taking, thief)]
}

fn guilt_after(seen: [Impression], taking: Impression, taker: Thing) -> Impression? {
  seen.first_where(sign => sign.later >= taking.later and sign.idea == :seems_guilty(taker))
}
