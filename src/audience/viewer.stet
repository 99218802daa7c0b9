// All that the viewer believes after a screening, in the order that she tells it.
pub module

import ./bearing_out { keeps_every_sign }
import ./evidence {
  does, enters, is_of_action, is_of_prop, is_visible, justifies, shows_handover, takes_in,
}
import ./film { Beat, Thing }
import ./reasons { are_grounds, is_warranted }
import ./story { Conclusion, Verdict }
import ./watching { Idea, Impression }

pub type Belief = cast(List<Impression>) | event(Impression) | conclusion(Conclusion)

spec fn all_justified(grounds: [Impression], screen: [Beat]) -> Bool {
  grounds.size > 0 and every seen in grounds { justifies(screen, seen) }
}

// Whether the belief cites something, and all that it cites is really on the screen.
pub spec fn is_founded(belief: Belief, screen: [Beat]) -> Bool {
  match belief {
    :cast(entrances) => all_justified(entrances, screen)
    :event(seen) => justifies(screen, seen)
    :conclusion(conclusion) => all_justified(conclusion.grounds, screen)
      and story.links(conclusion.grounds, conclusion.verdict)
  }
}

pub fn beliefs_from(screen: [Beat]) -> List<Belief> {
  claim every belief in result { is_founded(belief, screen) }

  // She never reports a handover if either half of it was cut.
  claim every belief in result {
    if belief is :event(Impression { idea: :passes(giver, prop, taker), .. }) {
      screen.any(beat => beat.subject == giver and beat.prop == prop)
        and screen.any(beat => beat.subject == taker and beat.prop == prop)
    }
  }

  // She draws just the conclusions that are due, each on just its own grounds.
  spec noticed = watching.watch(screen)
  claim every belief in result {
    if belief is :conclusion(Conclusion { verdict, grounds }) {
      is_warranted(verdict, noticed)
        and are_grounds(grounds, verdict, noticed)
        and story.rests_on(grounds, noticed)
    }
  }

  claim every verdict: Verdict {
    if is_warranted(verdict, noticed) {
      result.any(belief => belief is :conclusion(found) and found.verdict == verdict)
    }
  }

  // Every entrance, action and handover becomes a belief.
  claim every seen in noticed {
    match seen.idea {
      :appears(_) => result.any(belief => belief is :cast(entrances) and entrances.has(seen))
      :holds(_, _) | :seems_guilty(_) => true
      else => result.has(:event(seen))
    }
  }

  // The signs for and against any love add up to the same in her retelling.
  claim keeps_every_sign(result, noticed)

  impressions = watching.watch(screen)
  var beliefs = List<Belief>()
  entrances = impressions.filter(seen => seen.idea is :appears(_))
  if not entrances.is_empty() { beliefs.push(:cast(entrances)) }
  for at, seen in impressions {
    invariant keeps_every_sign(beliefs, impressions[..at])

    if is_event(seen, impressions[..at]) { beliefs.push(:event(seen)) }
  }

  for conclusion in story.conclude(impressions) { beliefs.push(:conclusion(conclusion)) }

  beliefs
}

// Once she has said who has a prop, she mentions it again only when it moves.
fn is_event(seen: Impression, before: [Impression]) -> Bool {
  match seen.idea {
    :appears(_) | :seems_guilty(_) => false
    :holds(_, prop) => not before.any(other => other.idea is :holds(_, held) and held == prop)
    else => true
  }
}

pub fn Belief.idea(self) -> Idea? {
  if self is :event(seen) { seen.idea } else { none }
}

pub fn Belief.verdict(self) -> Verdict? {
  if self is :conclusion(found) { found.verdict } else { none }
}

// What the belief counts for, as a sign that its first party loves its second.
pub fn Belief.warmth(self) -> Int {
  if self is :event(seen) { story.warmth(seen.idea) } else { 0 }
}

pub fn positions_where(beliefs: [Belief], is_wanted: fn(Belief) -> Bool) -> List<Size> {
  claim result == range_list(0, beliefs.size).filter(index => is_wanted(beliefs[index]))

  var found = List<Size>()
  for index, belief in beliefs {
    if is_wanted(belief) { found.push(index) }
  }

  found
}

// Whether the belief rests on this impression.
pub spec fn rests_on(belief: Belief, seen: Impression) -> Bool {
  match belief {
    :cast(entrances) => entrances.has(seen)
    :event(own) => own == seen
    :conclusion(conclusion) => conclusion.grounds.has(seen)
  }
}

pub fn Belief.grounds(self) -> List<Impression> {
  claim every seen: Impression { result.has(seen) == rests_on(self, seen) }

  match self {
    :cast(entrances) => entrances
    :event(seen) => [seen]
    :conclusion(conclusion) => conclusion.grounds
  }
}

// Whether the beat at this position on the screen is one that caused the belief.
pub fn Belief.cites(self, at: Int) -> Bool {
  @grounds().any(seen => seen.earlier == at or seen.later == at)
}

pub fn Belief.mentions(self, thing: Thing) -> Bool {
  match self {
    :cast(entrances) => entrances.any(seen => seen.idea.mentions(thing))
    :event(seen) => seen.idea.mentions(thing)
    :conclusion(Conclusion { verdict, .. }) => verdict.who == thing
      or verdict.whom == thing
      or (verdict.relation == :robbed and thing == :ring)
  }
}

// The lemmas below say what mustn't happen in terms of the film itself, whatever her rules are.

// She knows of a thing just when it's on the screen.
pub proof fn knows_just_what_is_shown(screen: [Beat], thing: Thing) {
  require watching.watch(screen) returns _
  claim beliefs_from(screen).any(belief => belief.mentions(thing))
    == screen.any(beat => is_visible(beat, thing))

  if screen.find_where(beat => is_visible(beat, thing)) is some(at) {
    prove enters(screen, at, thing)
    prove takes_in(screen, at, watching.watch(screen))
  }
}

// No look, line, feeling or answer goes unreported.
pub proof fn no_action_missed(screen: [Beat], at: Size) {
  require watching.watch(screen) returns _
  require at < screen.size, screen[at].action is not none
  claim beliefs_from(screen).any(belief => belief is :event(seen) and is_of_action(seen, at))
}

// If both positions of a prop are on the screen, she does report that it changed hands.
pub proof fn no_handover_missed(screen: [Beat], seen: Impression) {
  require watching.watch(screen) returns _
  require seen.idea is :passes(giver, prop, taker)
    and shows_handover(screen, seen, giver, prop, taker)
  claim beliefs_from(screen).has(:event(seen))

  prove takes_in(screen, seen.later, watching.watch(screen))
  prove every other in watching.watch(screen) {
    if is_of_prop(other, seen.later) { other == seen }
  }
}

// A theft cites the ring with the victim and then with the thief, and the thief's own guilty face.
pub proof fn no_theft_unseen(screen: [Beat], found: Conclusion) {
  require beliefs_from(screen).has(:conclusion(found)), found.verdict.relation == :robbed

  spec thief = found.verdict.who
  claim found.grounds is [taking, guilt]
    and shows_handover(screen, taking, found.verdict.whom, :ring, thief)
    and taking.later <= guilt.later < screen.size
    and guilt.earlier == guilt.later
    and does(screen[guilt.later], thief, :feel(:guilt))
}

// An engagement cites his proposal and her yes after it, or else both positions of the ring.
pub proof fn no_engagement_unseen(screen: [Beat], found: Conclusion) {
  require beliefs_from(screen).has(:conclusion(found)), found.verdict.relation == :engaged_to

  spec suitor = found.verdict.who
  spec intended = found.verdict.whom
  claim found.grounds.last() is some(seen)
    and (shows_handover(screen, seen, suitor, :ring, intended)
      or (seen.earlier < seen.later < screen.size
        and does(screen[seen.earlier], suitor, :say(:marry_me))
        and does(screen[seen.later], intended, :answer(:yes))))
}

// Whatever else rests on a prop's changing hands, such as a love on a rose, cites both positions.
pub proof fn no_gift_unseen(screen: [Beat], found: Conclusion) {
  require beliefs_from(screen).has(:conclusion(found))
  claim every seen in found.grounds {
    if seen.idea is :passes(giver, prop, taker) { shows_handover(screen, seen, giver, prop, taker) }
  }
}

// She never has somebody marry a suitor whom they've turned down.
pub proof fn no_wedding_after_refusal(screen: [Beat], wedding: Conclusion, refusal: Conclusion) {
  require beliefs_from(screen).has(:conclusion(wedding)), wedding.verdict.relation == :engaged_to
  require beliefs_from(screen).has(:conclusion(refusal)), refusal.verdict.relation == :refused
  claim (wedding.verdict.who, wedding.verdict.whom) != (refusal.verdict.whom, refusal.verdict.who)

  // Nor the other way round, as by handing back the ring. It would take a proposal of their own.
  claim if (wedding.verdict.who, wedding.verdict.whom)
      == (refusal.verdict.who, refusal.verdict.whom) {
    screen.any(beat => does(beat, refusal.verdict.who, :say(:marry_me)))
  }
}

// No move of the ring is both a theft and the grounds of an engagement.
pub proof fn no_wedding_by_theft(screen: [Beat], wedding: Conclusion, theft: Conclusion) {
  require beliefs_from(screen).has(:conclusion(wedding)), wedding.verdict.relation == :engaged_to
  require beliefs_from(screen).has(:conclusion(theft)), theft.verdict.relation == :robbed
  claim every seen in theft.grounds { not wedding.grounds.has(seen) }
}
