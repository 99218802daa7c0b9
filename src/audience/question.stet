// What the editor has asked her about the story, once the modules in reading/ have made it out.
pub module

import ./film { Feeling, Prop, Thing }

pub type Question = turned_away(Flaw) | plain(Plain, mentions: List<Mention>) | topical(Topical)

// What makes her turn a question away, whatever is in the cut.
pub type Flaw = several | negative

// A thing, and the editor's word for it. If she hasn't seen it, the word is all that she may use.
// `thing` is none if she doesn't know the word, as in "the vicar".
pub data Mention { thing: Thing?, word: Text }

// Something that the editor puts to her, for a yes or a no.
pub type Guess =
  | loves(Thing, Thing)
  | jealous_of(Thing, Thing)
  | engaged(Thing, Thing)
  | stole_ring(Thing)
  | feels(Thing, Feeling, about: Thing?)  // With none, the feeling may be about anything.
  | has(Thing, Prop)

// "Who" makes the same guess of everyone, and "what" asks what some are holding.
pub type Plain = whether(Guess) | who(List<Guess>) | what(holders: List<Thing>)

// If a question has the key words of several topics, the earliest of these wins, so that "does he
// look angry?" is about a feeling.
pub type Topic = jealousy | theft | marriage | love | feeling | looking | speech | props | anything

// A question that gets the beliefs on its topic, with no yes or no.
pub data Topical {
  topic: Topic,
  mentions: List<Mention>,
  sides: Sides = Sides {},
  wants_declarations: Bool = false,  // As in "did he say he loved her?"
}

// In "does the butler love the soup?", `who` has the butler and `whom` has the soup. An empty side
// stands for anyone, and a couple are both on both sides.
pub data Sides { who: List<Thing> = [], whom: List<Thing> = [] }
