// What it takes for her retelling to bear out a guess. Only claims use this, and it calls none of
// the code that they judge.
import ./answer { Answer }
import ./film { Prop, Thing }
import ./question { Guess, Plain }
import ./reasons
import ./story { Relation, Verdict }
import ./viewer { Belief }
import ./watching { Impression }

pub spec fn is_straight(
  given: Answer,
  asked: Plain,
  beliefs: [Belief],
  wants_reasons: Bool,
) -> Bool {
  match asked {
    :whether(guess) => if is_borne_out(guess, beliefs) {
      (if wants_reasons { given.remark is none } else { given.remark == :yes })
        and gives_support(given, [guess], beliefs)
    } else if wants_reasons {
      given.remark is none
        and given.closing is not none
        and if guess is :loves(lover, beloved) { counts_up(given, beliefs, lover, beloved) }
    } else {
      given.remark == :no and given.closing is none
    }
    :who(guesses) => gives_support(given, guesses, beliefs)
      and if given.beliefs.is_empty() { given.remark == :nobody } else { given.remark is none }
    :what(holders) => gives_what_is_held(given, holders, beliefs)
      and if given.beliefs.is_empty() { given.remark == :nothing } else { given.remark is none }
  }
}

// Whether she gives just the beliefs that bear out one of the guesses.
spec fn gives_support(given: Answer, guesses: [Guess], beliefs: [Belief]) -> Bool {
  given.closing is none and every index, belief in beliefs {
    given.beliefs.has(index) == guesses.any(guess => bears_out(belief, guess, beliefs))
  }
}

// Whether she gives just the beliefs that leave a prop with one of these.
spec fn gives_what_is_held(given: Answer, holders: [Thing], beliefs: [Belief]) -> Bool {
  given.closing is none and every index, belief in beliefs {
    given.beliefs.has(index)
      == holders.any(who => any prop: Prop { bears_out(belief, :has(who, prop), beliefs) })
  }
}

// Whether she lists just the signs for or against a love, each with its due count, and their sum.
pub spec fn counts_up(given: Answer, beliefs: [Belief], lover: Thing, beloved: Thing) -> Bool {
  given.beliefs
      == range_list(0, beliefs.size).filter(index => count(beliefs[index], lover, beloved) != 0)
    and given.beliefs.all(index => beliefs[index].warmth() == count(beliefs[index], lover, beloved))
    and given.closing is some(:sum(total))
    and total == given.beliefs.sum(index => count(beliefs[index], lover, beloved))
    and total == beliefs.sum(belief => count(belief, lover, beloved))
}

pub spec fn is_borne_out(guess: Guess, beliefs: [Belief]) -> Bool {
  beliefs.any(belief => bears_out(belief, guess, beliefs))
}

// Whether this one of her beliefs says so.
pub spec fn bears_out(belief: Belief, guess: Guess, beliefs: [Belief]) -> Bool {
  match guess {
    :loves(who, whom) => concludes(belief, who, :loves, whom)
    :jealous_of(who, whom) => concludes(belief, who, :jealous_of, whom)
    :engaged(one, other) =>
      concludes(belief, one, :engaged_to, other) or concludes(belief, other, :engaged_to, one)
    :stole_ring(who) =>
      belief is :conclusion(found) and concludes(belief, who, :robbed, found.verdict.whom)
    :feels(who, feeling, none) =>
      belief is :event(seen) and seen.idea == :feels(who, feeling, seen.idea.parties().1)
    :feels(who, feeling, some(cause)) =>
      belief is :event(seen) and seen.idea == :feels(who, feeling, cause)
    :has(who, prop) => beliefs.last_where(other => places(other, prop)) == belief
      and belief is :event(seen)
      and seen.idea is :holds(holder, _) | :passes(_, _, holder)
      and holder == who
  }
}

spec fn concludes(belief: Belief, who: Thing, relation: Relation, whom: Thing) -> Bool {
  belief is :conclusion(found) and found.verdict == Verdict { who, relation, whom }
}

// Whether the belief says who has the prop.
pub spec fn places(belief: Belief, prop: Prop) -> Bool {
  belief is :event(seen) and seen.idea is :holds(_, held) | :passes(_, held, _) and held == prop
}

// What the belief counts for or against this love, by the weights in NOTES.md.
pub spec fn count(belief: Belief, lover: Thing, beloved: Thing) -> Int {
  if belief is :event(seen) { reasons.weight(seen.idea, lover, beloved) } else { 0 }
}

// Whether the beliefs count as much toward each love as the impressions do.
pub spec fn keeps_every_sign(beliefs: [Belief], noticed: [Impression]) -> Bool {
  opaque  // The other proofs about her beliefs get lost in these sums.

  every lover: Thing, beloved: Thing {
    beliefs.sum(belief => count(belief, lover, beloved))
      == noticed.sum(seen => reasons.weight(seen.idea, lover, beloved))
  }
}
