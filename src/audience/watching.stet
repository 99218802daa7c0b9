// What the viewer makes of the beats as they go by. Her only input is what's on the screen.
pub module

import ./evidence { enters, justifies, moment, takes_in }
import ./film { Beat, Feeling, Line, Prop, Reply, Thing }

pub data Asked { asker: Thing, line: Line }

// An optional part is none if the film had nothing to fill it with. A guilty face is noted apart
// from what it reacts to, since only the face counts toward a theft.
pub type Idea =
  | appears(Thing)
  | looks(Thing, Thing?)
  | says(Thing, Line, Thing?)
  | feels(Thing, Feeling, Thing?)
  | answers(Thing, Reply, Asked?)
  | seems_guilty(Thing)
  | holds(Thing, Prop)
  | passes(from: Thing, Prop, to: Thing)

// An idea, and the positions of the two beats that gave it to her. They're equal if one was enough.
pub data Impression { idea: Idea, earlier: Size, later: Size }

pub fn watch(screen: [Beat]) -> List<Impression> {
  claim every seen in result { justifies(screen, seen) }
  claim every at in 0..screen.size { takes_in(screen, at, result) }

  var impressions = List<Impression>()
  for at in 0..screen.size {
    invariant every seen in impressions { moment(seen) < at }
    invariant every done in 0..at { takes_in(screen, done, impressions) }

    impressions += notice(screen, at)
  }

  impressions
}

fn notice(screen: [Beat], at: Size) -> List<Impression> {
  require at < screen.size
  claim every seen in result { justifies(screen, seen) and moment(seen) == at }
  claim takes_in(screen, at, result)

  var impressions = newcomers(screen, at)
  if follow_prop(screen, at) is some(impression) { impressions.push(impression) }
  if read_action(screen, at) is some(impression) { impressions.push(impression) }
  if screen[at].action == :feel(:guilt) {
    impressions.push(alone(:seems_guilty(screen[at].subject), at))
  }

  impressions
}

fn newcomers(screen: [Beat], at: Size) -> List<Impression> {
  require at < screen.size
  claim every seen in result {
    justifies(screen, seen) and seen.later == at and seen.idea is :appears(_)
  }

  claim every thing: Thing {
    if enters(screen, at, thing) { result.any(seen => seen.idea == :appears(thing)) }
  }

  Thing.all
    .filter(thing => screen[at].shows(thing) and not screen[..at].any(beat => beat.shows(thing)))
    .map(thing => alone(:appears(thing), at))
}

fn alone(idea: Idea, at: Size) -> Impression { Impression { idea, earlier: at, later: at } }

// A prop has changed hands if someone else had it when she last saw it held.
fn follow_prop(screen: [Beat], at: Size) -> Impression? {
  require at < screen.size
  claim (result is none) == (screen[at].prop is none)
  claim if result is some(seen) { justifies(screen, seen) }

  prop = try screen[at].prop
  holder = screen[at].subject
  if screen[..at].find_last_where(beat => beat.prop == prop) is some(earlier)
      and screen[earlier].subject != holder {
    return Impression { idea: :passes(screen[earlier].subject, prop, holder), earlier, later: at }
  }

  alone(:holds(holder, prop), at)
}

fn read_action(screen: [Beat], at: Size) -> Impression? {
  require at < screen.size
  claim (result is none) == (screen[at].action is none)
  claim if result is some(seen) { justifies(screen, seen) }

  who = screen[at].subject
  match try screen[at].action {
    :look => {
      later = next_sight(screen, at) else return alone(:looks(who, none), at)
      Impression { idea: :looks(who, screen[later].focus()), earlier: at, later }
    }
    :say(line) => {
      later = next_sight(screen, at) else return alone(:says(who, line, none), at)
      Impression { idea: :says(who, line, screen[later].focus()), earlier: at, later }
    }
    :feel(feeling) => {
      earlier = last_sight(screen, at) else return alone(:feels(who, feeling, none), at)
      Impression { idea: :feels(who, feeling, screen[earlier].focus()), earlier, later: at }
    }
    :answer(reply) => {
      earlier = last_question(screen, at) else return alone(:answers(who, reply, none), at)
      Impression { idea: :answers(who, reply, question_in(screen[earlier])), earlier, later: at }
    }
  }
}

// Nobody looks at herself, so a look passes over any further beats of the same person.
fn next_sight(screen: [Beat], at: Size) -> Size? {
  require at < screen.size

  for later in at + 1..screen.size {
    if screen[later].focus() != screen[at].subject { return later }
  }

  none
}

fn last_sight(screen: [Beat], at: Size) -> Size? {
  require at < screen.size

  screen[..at].find_last_where(beat => beat.focus() != screen[at].subject)
}

fn last_question(screen: [Beat], at: Size) -> Size? {
  require at < screen.size

  screen[..at].find_last_where(
    beat => beat.subject != screen[at].subject and question_in(beat) is not none
  )
}

fn question_in(beat: Beat) -> Asked? {
  some(:say(line)) = beat.action else return none
  if line.is_question { Asked { asker: beat.subject, line } } else { none }
}

// Who the idea is about, and who or what is on the other end of it.
pub fn Idea.parties(self) -> (Thing, Thing?) {
  match self {
    :appears(thing) => (thing, none)
    :looks(who, other) | :says(who, _, other) | :feels(who, _, other) => (who, other)
    :answers(who, _, asked) => (who, asked?.asker)
    :seems_guilty(who) | :holds(who, _) => (who, none)
    :passes(giver, _, taker) => (giver, taker)
  }
}

pub fn Idea.mentions(self, thing: Thing) -> Bool {
  (who, other) = @parties()
  who == thing
    or other == thing
    or (self is :holds(_, prop) | :passes(_, prop, _) and prop.thing == thing)
}
