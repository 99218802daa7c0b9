// What it takes for film to justify an impression. Only claims use this, and it calls none of the
// code that they judge.
import ./film { Action, Beat, Prop, Thing }
import ./watching { Impression }

// Whether the beats that `seen` cites are on the screen, and show just what it says.
pub spec fn justifies(screen: [Beat], seen: Impression) -> Bool {
  if not (seen.earlier <= seen.later < screen.size) { return false }
  first = screen[seen.earlier]
  second = screen[seen.later]
  match seen.idea {
    :appears(thing) => seen.earlier == seen.later and enters(screen, seen.later, thing)
    :seems_guilty(who) => seen.earlier == seen.later and does(first, who, :feel(:guilt))
    :holds(who, prop) => seen.earlier == seen.later
      and first.subject == who
      and first.prop == prop
      and not (screen[..seen.later].last_where(beat => beat.prop == prop) is some(last)
        and last.subject != who)
    :passes(giver, prop, taker) => giver != taker
      and first.subject == giver
      and first.prop == prop
      and second.subject == taker
      and second.prop == prop
      and every at in seen.earlier + 1..seen.later { screen[at].prop != prop }
    :looks(who, sight) => does(first, who, :look) and comes_next(screen, seen, who, sight)
    :says(who, line, hearer) =>
      does(first, who, :say(line)) and comes_next(screen, seen, who, hearer)
    :feels(who, feeling, cause) =>
      does(second, who, :feel(feeling)) and came_before(screen, seen, who, cause)
    :answers(who, reply, none) => does(second, who, :answer(reply))
      and seen.earlier == seen.later
      and every at in 0..seen.later { not is_question_for(screen[at], who) }
    :answers(who, reply, some(asked)) => does(second, who, :answer(reply))
      and does(first, asked.asker, :say(asked.line))
      and is_question_for(first, who)
      and every at in seen.earlier + 1..seen.later { not is_question_for(screen[at], who) }
  }
}

// The position of the beat at which she gets an impression.
pub spec fn moment(seen: Impression) -> Int {
  if seen.idea is :looks(_, _) | :says(_, _, _) { seen.earlier } else { seen.later }
}

// Whether `seen` is what she makes of the look, line, feeling or answer at this position.
pub spec fn is_of_action(seen: Impression, at: Int) -> Bool {
  moment(seen) == at
    and seen.idea is :looks(_, _) | :says(_, _, _) | :feels(_, _, _) | :answers(_, _, _)
}

// Whether `seen` is what she makes of the prop at this position.
pub spec fn is_of_prop(seen: Impression, at: Int) -> Bool {
  moment(seen) == at and seen.idea is :holds(_, _) | :passes(_, _, _)
}

// Whether she took in all of the beat at this position, and counted nothing in it twice.
pub spec fn takes_in(screen: [Beat], at: Size, noticed: [Impression]) -> Bool {
  require at < screen.size

  beat = screen[at]
  noticed.count(seen => is_of_action(seen, at)) == (if beat.action is none { 0 } else { 1 })
    and noticed.count(seen => is_of_prop(seen, at)) == (if beat.prop is none { 0 } else { 1 })
    and (beat.action != :feel(:guilt)
      or noticed.any(seen => seen.later == at and seen.idea is :seems_guilty(_)))
    and every thing: Thing {
      if enters(screen, at, thing) { noticed.any(seen => seen.idea == :appears(thing)) }
    }
}

// Whether these two beats show the prop with one holder and then another, with no third between.
pub spec fn shows_handover(
  screen: [Beat],
  seen: Impression,
  giver: Thing,
  prop: Prop,
  taker: Thing,
) -> Bool {
  seen.earlier < seen.later < screen.size
    and giver != taker
    and screen[seen.earlier].subject == giver
    and screen[seen.earlier].prop == prop
    and screen[seen.later].subject == taker
    and screen[seen.later].prop == prop
    and every at in seen.earlier + 1..seen.later { screen[at].prop != prop }
}

pub spec fn does(beat: Beat, who: Thing, action: Action) -> Bool {
  beat.subject == who and beat.action == action
}

pub spec fn is_visible(beat: Beat, thing: Thing) -> Bool {
  beat.subject == thing
    or (thing == :microphone and beat.has_microphone)
    or (thing == :ring and beat.prop == :ring)
    or (thing == :rose and beat.prop == :rose)
}

pub spec fn enters(screen: [Beat], at: Size, thing: Thing) -> Bool {
  require at < screen.size

  is_visible(screen[at], thing) and every before in 0..at { not is_visible(screen[before], thing) }
}

spec fn draws_the_eye(beat: Beat, thing: Thing) -> Bool {
  if beat.has_microphone { thing == :microphone } else { thing == beat.subject }
}

spec fn is_question_for(beat: Beat, who: Thing) -> Bool {
  beat.subject != who and beat.action is some(:say(:marry_me | :carry_me | :more_soup))
}

spec fn comes_next(screen: [Beat], seen: Impression, who: Thing, sight: Thing?) -> Bool {
  require seen.earlier <= seen.later < screen.size

  match sight {
    none => seen.earlier == seen.later
      and every at in seen.earlier + 1..screen.size { draws_the_eye(screen[at], who) }
    some(thing) => seen.earlier < seen.later
      and thing != who
      and draws_the_eye(screen[seen.later], thing)
      and every at in seen.earlier + 1..seen.later { draws_the_eye(screen[at], who) }
  }
}

spec fn came_before(screen: [Beat], seen: Impression, who: Thing, cause: Thing?) -> Bool {
  require seen.earlier <= seen.later < screen.size

  match cause {
    none => seen.earlier == seen.later
      and every at in 0..seen.later { draws_the_eye(screen[at], who) }
    some(thing) => seen.earlier < seen.later
      and thing != who
      and draws_the_eye(screen[seen.earlier], thing)
      and every at in seen.earlier + 1..seen.later { draws_the_eye(screen[at], who) }
  }
}
