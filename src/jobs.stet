// What the studio wants from the scene. A cut is judged by what the viewer makes of it.
import ./audience/film { Prop, Thing }
import ./audience/story { Relation, Verdict }
import ./audience/watching { Idea }
import ./screening { Screening }

pub type Need =
  | concludes(Thing, Relation, Thing)
  | loves_only(Thing, Thing)
  | travels(Prop, List<Thing>)
  | proposal
  | equipment_ignored
  | silence
  | at_most(beats: Int)

pub data Job { from: Text, memo: Text, needs: List<Need>, hint: Text, thanks: Text }

pub const all: List<Job> = [
  Job {
    from: "the director",
    memo: "I want my proposal, and I want it to be about two people. If the microphone must be "
      + "there, let nobody dignify it.",
    needs: [
      :loves_only(:heroine, :captain),
      :loves_only(:captain, :heroine),
      :proposal,
      :concludes(:captain, :engaged_to, :heroine),
      :travels(:ring, [:captain, :heroine]),
      :equipment_ignored,
    ],
    hint: "She longs for whatever was on the screen last, and even a ruined take may have one "
      + "clean beat of the captain. Mind who looks or speaks just before the microphone, too.",
    thanks: "The director weeps, and explains that he always saw it that way.",
  },
  Job {
    from: "the export office",
    memo: "We can't afford subtitles. Please get them engaged without anybody saying anything.",
    needs: [:concludes(:captain, :engaged_to, :heroine), :silence],
    hint: "Two people who long for each other need only a ring. Show it in his hand, then on hers.",
    thanks: "It's sold to eleven countries. One of them gives the screenplay a prize.",
  },
  Job {
    from: "the butler's agent",
    memo: "Kindly read clause 19. My client gets the girl.",
    needs: [
      :loves_only(:heroine, :butler),
      :loves_only(:butler, :heroine),
      :concludes(:heroine, :refused, :captain),
      :travels(:rose, [:butler, :heroine]),
    ],
    hint: "She said no to the soup, but an answer belongs to the last question that was heard.",
    thanks: "The butler sends a signed photograph of himself as Lear.",
  },
  Job {
    from: "Consolidated Broth Ltd",
    memo: "As the picture's new owners, we feel that the love story lacks a worthy object.",
    needs: [
      :loves_only(:heroine, :soup),
      :loves_only(:captain, :soup),
      :loves_only(:butler, :soup),
    ],
    hint: "Three lovers, and only two beats of soup. But each beat has a before and an after.",
    thanks: "Sales are up a third. You are paid in oxtail.",
  },
  Job {
    from: "the head of the studio",
    memo: "Romance is dead. I'm told it's all crime now. I want a theft, a motive, and somewhere "
      + "clever to hide the loot.",
    needs: [
      :travels(:ring, [:captain, :heroine, :butler, :soup]),
      :concludes(:butler, :robbed, :heroine),
      :concludes(:butler, :jealous_of, :captain),
    ],
    hint: "A theft is two positions and then a guilty face. Jealousy is a glare at someone who "
      + "loves, or is loved by, the one you love.",
    thanks: "It opens as \"Malice at Merrow\". Nobody guesses that the butler did it.",
  },
  Job {
    from: "the sound department",
    memo: "Thirty years that microphone has given this studio, and never a love scene of its own. "
      + "It retires on Friday. We've had a whip-round, and can pay for seven beats.",
    needs: [
      :loves_only(:heroine, :microphone),
      :loves_only(:captain, :heroine),
      :concludes(:heroine, :refused, :captain),
      :concludes(:captain, :jealous_of, :microphone),
      :at_most(7),
    ],
    hint: "The proposal can earn both a longing and a no. Then give the captain a second sight of "
      + "his rival, and borrow the scowl from take 4.",
    thanks: "The sound department stands, and applauds at a carefully monitored level.",
  },
]

pub fn Job.is_done_by(self, screened: Screening) -> Bool {
  @needs.all(need => need.is_met_by(screened))
}

pub fn Need.is_met_by(self, screened: Screening) -> Bool {
  ideas = screened.ideas()
  verdicts = screened.verdicts()
  match self {
    :concludes(who, relation, whom) => verdicts.has(Verdict { who, relation, whom })
      // An engagement is the same whichever of the two began it.
      or (relation == :engaged_to and verdicts.has(Verdict { who: whom, relation, whom: who }))
    :loves_only(who, whom) => verdicts
        .filter(found => found.who == who and found.relation == :loves)
        .map(love => love.whom)
      == [whom]
    :travels(prop, holders) => route(ideas, prop) == holders
    :proposal => ideas.has(:says(:captain, :marry_me, :heroine))
    :equipment_ignored =>
      not ideas.any(idea => idea.parties().1 is some(other) and other.is_equipment)
    :silence => not ideas.any(idea => idea is :says(_, _, _) | :answers(_, _, _))
    :at_most(beats) => screened.cut.ids.size <= beats
  }
}

fn route(ideas: [Idea], prop: Prop) -> List<Thing> {
  var holders = List<Thing>()
  for idea in ideas {
    if idea is :holds(holder, held) | :passes(_, held, holder) and held == prop {
      holders.push(holder)
    }
  }

  holders
}

pub fn Need.wording(self) -> Text {
  match self {
    :concludes(who, relation, whom) => "the {who.name} {verb(relation)} the {whom.name}"
    :loves_only(who, whom) => "the {who.name} loves the {whom.name}, and no other"
    :travels(prop, holders) => {
      stops = holders.map(holder => holder.name).join(" to ")
      "the {prop.name} goes from {stops}, and nowhere else"
    }
    :proposal => "the captain proposes to the heroine"
    :equipment_ignored => "nobody looks at, speaks to or reacts to the equipment"
    :silence => "nobody says a word"
    :at_most(beats) => "it runs for {beats} beats or fewer"
  }
}

table verb(relation: Relation) -> Str {
  :loves       => "loves"
  :engaged_to  => "is going to marry"
  :refused     => "turns down"
  :intruded_on => "butts in on"
  :jealous_of  => "is jealous of"
  :robbed      => "steals the ring from"
}
