// When she should reach each verdict, and on what grounds, as NOTES.md has it. Only claims use
// this, and it calls none of the code that they judge.
import ./film { Reply, Thing }
import ./story { Verdict }
import ./watching { Asked, Idea, Impression }

// Whether what she has seen calls for the verdict.
pub spec fn is_warranted(verdict: Verdict, seen: [Impression]) -> Bool {
  Verdict { who, relation, whom } = verdict
  match relation {
    :loves => is_in_love(seen, who, whom)
    :engaged_to => has_replied(seen, whom, :yes, who) or is_engaged_by_ring(seen, who, whom)
    :refused => has_replied(seen, who, :no, whom)
    :intruded_on => last_answer(seen, who, whom) is not none
      and not has_proposed(seen, whom, who)
      and any other: Thing { has_proposed(seen, whom, other) }
    :jealous_of => seen.any(sign => sign.idea == :feels(who, :anger, whom))
      and any beloved: Thing { are_rivals(seen, who, whom, beloved) }
    :robbed => seen.first_where(sign => sign.idea == :passes(whom, :ring, who)) is some(taking)
      and seen.any(guilt => is_theft(taking, guilt, who, whom))
  }
}

// Whether `grounds` are the impressions that the verdict's rule needs, with nothing else added.
pub spec fn are_grounds(grounds: [Impression], verdict: Verdict, seen: [Impression]) -> Bool {
  Verdict { who, relation, whom } = verdict
  match relation {
    :loves => grounds == signs_of_love(seen, who, whom)
    :engaged_to => if has_replied(seen, whom, :yes, who) {
      is_exchange(grounds, seen, who, whom, whom)
    } else {
      last_move_of_ring(seen) is some(gift)
        and grounds == signs_of_love(seen, who, whom) + signs_of_love(seen, whom, who) + [gift]
    }
    :refused => is_exchange(grounds, seen, whom, who, who)
    :intruded_on => any other: Thing {
      other != who and is_exchange(grounds, seen, whom, other, who)
    }
    :jealous_of => grounds.last() is some(glare)
      and glare.idea == :feels(who, :anger, whom)
      and any beloved: Thing {
        are_rivals(seen, who, whom, beloved)
          and grounds == signs_of_love(seen, who, beloved) + rivalry(seen, whom, beloved) + [glare]
      }
    :robbed => grounds is [taking, guilt] and is_theft(taking, guilt, who, whom)
  }
}

pub spec fn weight(idea: Idea, lover: Thing, beloved: Thing) -> Int {
  proposal = Asked { asker: beloved, line: :marry_me }
  if idea == :feels(lover, :longing, beloved) or idea == :says(lover, :love_you, beloved) {
    3
  } else if idea == :feels(lover, :joy, beloved)
      or idea == :says(lover, :marry_me, beloved)
      or idea == :answers(lover, :yes, proposal)
      or idea == :passes(lover, :rose, beloved) {
    2
  } else if idea == :looks(lover, beloved)
      or idea == :feels(lover, :sorrow, beloved)
      or idea == :says(lover, :carry_me, beloved) {
    1
  } else if idea == :feels(lover, :boredom, beloved) {
    -2
  } else if idea == :feels(lover, :disgust, beloved)
      or idea == :feels(lover, :anger, beloved)
      or idea == :answers(lover, :no, proposal) {
    -3
  } else {
    0
  }
}

pub spec fn signs_of_love(seen: [Impression], lover: Thing, beloved: Thing) -> [Impression] {
  seen.filter(sign => weight(sign.idea, lover, beloved) != 0)
}

pub spec fn is_in_love(seen: [Impression], lover: Thing, beloved: Thing) -> Bool {
  signs_of_love(seen, lover, beloved).sum(sign => weight(sign.idea, lover, beloved)) >= 3
}

spec fn has_proposed(seen: [Impression], suitor: Thing, to: Thing) -> Bool {
  seen.any(sign => sign.idea == :says(suitor, :marry_me, to))
}

spec fn last_answer(seen: [Impression], who: Thing, suitor: Thing) -> Impression? {
  seen.last_where(
    sign => sign.idea is :answers(answerer, _, some(Asked { asker, line: :marry_me }))
      and answerer == who
      and asker == suitor
  )
}

spec fn last_reply(seen: [Impression], who: Thing, suitor: Thing) -> Reply? {
  if last_answer(seen, who, suitor)?.idea is some(:answers(_, reply, _)) { reply } else { none }
}

spec fn has_replied(seen: [Impression], who: Thing, reply: Reply, suitor: Thing) -> Bool {
  has_proposed(seen, suitor, who) and last_reply(seen, who, suitor) == reply
}

// Whether the grounds are a proposal that was put to `to`, and the last answer to it from `who`.
spec fn is_exchange(
  grounds: [Impression],
  seen: [Impression],
  suitor: Thing,
  to: Thing,
  who: Thing,
) -> Bool {
  grounds is [proposal, answer]
    and proposal.idea == :says(suitor, :marry_me, to)
    and last_answer(seen, who, suitor) == answer
}

spec fn last_move_of_ring(seen: [Impression]) -> Impression? {
  seen.last_where(sign => sign.idea is :passes(_, :ring, _))
}

spec fn is_engaged_by_ring(seen: [Impression], giver: Thing, taker: Thing) -> Bool {
  is_in_love(seen, giver, taker)
    and is_in_love(seen, taker, giver)
    and last_move_of_ring(seen) is some(gift)
    and gift.idea == :passes(giver, :ring, taker)
    and not seen.any(guilt => is_theft(gift, guilt, taker, giver))
    and last_reply(seen, taker, giver) != :no
    and last_reply(seen, giver, taker) is none
}

spec fn are_rivals(seen: [Impression], who: Thing, rival: Thing, beloved: Thing) -> Bool {
  is_in_love(seen, who, beloved)
    and (is_in_love(seen, beloved, rival) or is_in_love(seen, rival, beloved))
}

// One love is enough to make a rival, and she prefers the beloved's.
spec fn rivalry(seen: [Impression], rival: Thing, beloved: Thing) -> [Impression] {
  if is_in_love(seen, beloved, rival) {
    signs_of_love(seen, beloved, rival)
  } else {
    signs_of_love(seen, rival, beloved)
  }
}

spec fn is_theft(taking: Impression, guilt: Impression, thief: Thing, victim: Thing) -> Bool {
  taking.idea == :passes(victim, :ring, thief)
    and guilt.idea == :seems_guilty(thief)
    and taking.later <= guilt.later
}
