// Her straight answers to plain questions.
import ./film { Prop, Thing }
import ./plain { Guess, Plain }
import ./question { Answer }
import ./story { Relation, Verdict }
import ./viewer { Belief, positions_where }

pub fn answer(asked: Plain, beliefs: [Belief]) -> Answer {
  match asked {
    :whether(guess) => yes_or_no(guess, beliefs)
    :who(guesses) => list_or_deny(guesses, "Nobody, dear.", beliefs)
    :what(guesses) => list_or_deny(guesses, "Nothing, dear.", beliefs)
  }
}

fn yes_or_no(guess: Guess, beliefs: [Belief]) -> Answer {
  support = positions_where(beliefs, belief => says_so(belief, guess, beliefs))
  if support.is_empty() {
    Answer { remark: "No, dear.", beliefs: instead_of(guess, beliefs) }
  } else {
    Answer { remark: "Yes, dear.", beliefs: support }
  }
}

fn list_or_deny(guesses: [Guess], denial: Str, beliefs: [Belief]) -> Answer {
  support =
    positions_where(beliefs, belief => guesses.any(guess => says_so(belief, guess, beliefs)))
  Answer { remark: if support.is_empty() { denial } else { none }, beliefs: support }
}

fn says_so(belief: Belief, guess: Guess, beliefs: [Belief]) -> Bool {
  match guess {
    :loves(who, whom) => belief.verdict() == Verdict { who, relation: :loves, whom }
    :jealous_of(who, whom) => belief.verdict() == Verdict { who, relation: :jealous_of, whom }
    :engaged(one, other) => belief.verdict()?.relation == :engaged_to and joins(belief, one, other)
    :stole_ring(who) => is_verdict_on(belief, who, :robbed)
    :feels(who, feeling, about) => belief.idea() is some(:feels(subject, felt, cause))
      and subject == who
      and felt == feeling
      and (about is none or about == cause)
    :has(who, prop) => holder_in(belief, prop) == who and is_last_word_on(belief, prop, beliefs)
  }
}

// What she adds to a no.
fn instead_of(guess: Guess, beliefs: [Belief]) -> List<Size> {
  positions_where(beliefs, belief => match guess {
    :loves(who, _) => is_verdict_on(belief, who, :loves)
    :has(_, prop) => is_last_word_on(belief, prop, beliefs)
    :jealous_of(_, _) | :engaged(_, _) | :stole_ring(_) | :feels(_, _, _) => false
  })
}

fn is_verdict_on(belief: Belief, who: Thing, relation: Relation) -> Bool {
  belief.verdict() is some(verdict) and verdict.who == who and verdict.relation == relation
}

// Whether the belief goes from either of the two to the other.
fn joins(belief: Belief, one: Thing, other: Thing) -> Bool {
  parties = match belief {
    :cast(_) => return false
    :event(seen) => seen.idea.parties()
    :conclusion(found) => (found.verdict.who, some(found.verdict.whom))
  }

  parties == (one, some(other)) or parties == (other, some(one))
}

// Whom the belief leaves with the prop, if it's a first sight of it being held or a handover.
fn holder_in(belief: Belief, prop: Prop) -> Thing? {
  some(:holds(holder, held) | :passes(_, held, holder)) = belief.idea() else return none
  if held == prop { holder } else { none }
}

fn is_last_word_on(belief: Belief, prop: Prop, beliefs: [Belief]) -> Bool {
  beliefs.last_where(other => holder_in(other, prop) is not none) == belief
}
