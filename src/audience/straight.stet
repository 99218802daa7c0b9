// Her straight answers to plain questions.
import ./answer { Answer, Closing, Remark }
import ./bearing_out { bears_out, count, counts_up, is_borne_out, is_straight }
import ./film { Beat, Prop, Thing }
import ./question { Guess, Plain }
import ./reasons
import ./story { Relation, Verdict }
import ./viewer { Belief, beliefs_from, positions_where }
import ./watching

pub fn answer_to(asked: Plain, beliefs: [Belief], wants_reasons: Bool) -> Answer {
  claim every index in result.beliefs { index < beliefs.size }
  claim is_straight(result, asked, beliefs, wants_reasons)

  match asked {
    :whether(guess) => yes_or_no(guess, beliefs, wants_reasons)
    :who(guesses) => list_or_deny(
      beliefs,
      :nobody,
      belief => guesses.any(guess => says_so(belief, guess, beliefs)),
    )
    :what(holders) => list_or_deny(
      beliefs,
      :nothing,
      belief => holders.any(who => Prop.all.any(prop => says_so(belief, :has(who, prop), beliefs))),
    )
  }
}

fn yes_or_no(guess: Guess, beliefs: [Belief], wants_reasons: Bool) -> Answer {
  support = positions_where(beliefs, belief => says_so(belief, guess, beliefs))
  match (support.is_empty(), wants_reasons) {
    (false, false) => Answer { remark: :yes, beliefs: support }
    (false, true) => Answer { remark: none, beliefs: support }
    (true, false) => Answer { remark: :no, beliefs: instead_of(guess, beliefs) }
    (true, true) => why_not(guess, beliefs)
  }
}

fn list_or_deny(beliefs: [Belief], denial: Remark, is_wanted: fn(Belief) -> Bool) -> Answer {
  support = positions_where(beliefs, is_wanted)
  Answer { remark: if support.is_empty() { denial } else { none }, beliefs: support }
}

fn says_so(belief: Belief, guess: Guess, beliefs: [Belief]) -> Bool {
  claim result == bears_out(belief, guess, beliefs)

  match guess {
    :loves(who, whom) => belief.verdict() == Verdict { who, relation: :loves, whom }
    :jealous_of(who, whom) => belief.verdict() == Verdict { who, relation: :jealous_of, whom }
    :engaged(one, other) => belief.verdict()?.relation == :engaged_to and joins(belief, one, other)
    :stole_ring(who) => is_verdict_on(belief, who, :robbed)
    :feels(who, feeling, about) => belief.idea() is some(:feels(subject, felt, cause))
      and subject == who
      and felt == feeling
      and (about is none or about == cause)
    :has(who, prop) => holder_in(belief, prop) == who and is_last_word_on(belief, prop, beliefs)
  }
}

// What she adds to a no.
fn instead_of(guess: Guess, beliefs: [Belief]) -> List<Size> {
  positions_where(beliefs, belief => match guess {
    :loves(who, _) => is_verdict_on(belief, who, :loves)
    :has(_, prop) => is_last_word_on(belief, prop, beliefs)
    :jealous_of(_, _) | :engaged(_, _) | :stole_ring(_) | :feels(_, _, _) => false
  })
}

fn why_not(guess: Guess, beliefs: [Belief]) -> Answer {
  claim every index in result.beliefs { index < beliefs.size }
  claim result.remark is none and result.closing is not none
  claim if guess is :loves(lover, beloved) { counts_up(result, beliefs, lover, beloved) }

  listed = positions_where(beliefs, belief => bears_on(belief, guess, beliefs))
  prove if guess is :loves(lover, beloved) {
    listed
      == range_list(0, beliefs.size).filter(index => count(beliefs[index], lover, beloved) != 0)
  }

  prove if guess is :loves(lover, beloved) {
    listed.sum(index => count(beliefs[index], lover, beloved))
      == beliefs.sum(belief => count(belief, lover, beloved))
  } by {
    if guess is :loves(lover, beloved) { sum_of_signs(beliefs, beliefs.size, lover, beloved) }
  }

  closing: Closing = match guess {
    :loves(_, _) => :sum(listed.sum(index => beliefs[index].warmth()))
    :jealous_of(_, _) => :jealousy
    :engaged(_, _) => :engagement
    :stole_ring(_) => :theft
    :feels(_, _, _) => :feeling
    :has(_, _) => :prop
  }

  Answer { remark: none, beliefs: listed, closing }
}

// Whether the belief is among her reasons for a no.
fn bears_on(belief: Belief, guess: Guess, beliefs: [Belief]) -> Bool {
  claim if guess is :loves(lover, beloved) {
    result == (count(belief, lover, beloved) != 0)
      and if result { belief.warmth() == count(belief, lover, beloved) }
  }

  idea = belief.idea()
  match guess {
    :loves(who, whom) => idea?.parties() == (who, some(whom)) and belief.warmth() != 0
    :jealous_of(who, whom) =>
      idea == :feels(who, :anger, whom) or is_verdict_on(belief, who, :loves)
    :engaged(one, other) => bears_on_engagement(belief, one, other, beliefs)
    :stole_ring(who) =>
      idea is some(:passes(_, :ring, subject) | :feels(subject, :guilt, _)) and subject == who
    :feels(who, _, _) => idea is some(:feels(subject, _, _)) and subject == who
    :has(_, prop) => holder_in(belief, prop) is not none
  }
}

fn bears_on_engagement(belief: Belief, one: Thing, other: Thing, beliefs: [Belief]) -> Bool {
  :event(seen) = belief else return joins(belief, one, other)
  match seen.idea {
    :says(suitor, :marry_me, _) => suitor == one or suitor == other
    :answers(_, _, some(asked)) => asked.line == :marry_me and joins(belief, one, other)
    :passes(_, :ring, _) => is_last_word_on(belief, :ring, beliefs) and joins(belief, one, other)
    else => false
  }
}

fn is_verdict_on(belief: Belief, who: Thing, relation: Relation) -> Bool {
  belief.verdict() is some(verdict) and verdict.who == who and verdict.relation == relation
}

// Whether the belief goes from either of the two to the other.
fn joins(belief: Belief, one: Thing, other: Thing) -> Bool {
  parties = match belief {
    :cast(_) => return false
    :event(seen) => seen.idea.parties()
    :conclusion(found) => (found.verdict.who, some(found.verdict.whom))
  }

  parties == (one, some(other)) or parties == (other, some(one))
}

// Whom the belief leaves with the prop, if it's a first sight of it being held or a handover.
fn holder_in(belief: Belief, prop: Prop) -> Thing? {
  some(:holds(holder, held) | :passes(_, held, holder)) = belief.idea() else return none
  if held == prop { holder } else { none }
}

fn is_last_word_on(belief: Belief, prop: Prop, beliefs: [Belief]) -> Bool {
  beliefs.last_where(other => holder_in(other, prop) is not none) == belief
}

// Asked what several are holding, she gives just the beliefs that she'd give for each alone.
pub proof fn several_hold_what_each_does(holders: [Thing], beliefs: [Belief], wants_reasons: Bool) {
  claim every index in 0..beliefs.size {
    answer_to(:what(holders), beliefs, wants_reasons).beliefs.has(index)
      == holders.any(who => answer_to(:what([who]), beliefs, wants_reasons).beliefs.has(index))
  }
}

// In any film, the sum that she gives against a love is under 3. Nor does she say Yes to one that
// is.
pub proof fn sum_falls_short(screen: [Beat], lover: Thing, beloved: Thing) {
  require watching.watch(screen) returns _

  spec beliefs = beliefs_from(screen)
  claim if answer_to(:whether(:loves(lover, beloved)), beliefs, true).closing is some(closing) {
    closing is :sum(total) and total < 3
  }

  claim is_borne_out(:loves(lover, beloved), beliefs)
    == (beliefs.sum(belief => count(belief, lover, beloved)) >= 3)

  spec noticed = watching.watch(screen)
  prove reasons.is_in_love(noticed, lover, beloved)
    == (noticed.sum(seen => reasons.weight(seen.idea, lover, beloved)) >= 3)
  prove reasons.is_warranted(Verdict { who: lover, relation: :loves, whom: beloved }, noticed)
    == is_borne_out(:loves(lover, beloved), beliefs)
}

// Leaving out the beliefs that count for nothing makes no difference to the sum.
proof fn sum_of_signs(beliefs: [Belief], size: Int, lover: Thing, beloved: Thing) {
  require 0 <= size <= beliefs.size
  claim range_list(0, size)
      .filter(index => count(beliefs[index], lover, beloved) != 0)
      .sum(index => count(beliefs[index], lover, beloved))
    == beliefs[..size].sum(belief => count(belief, lover, beloved))

  if size > 0 { sum_of_signs(beliefs, size - 1, lover, beloved) }
}
