// Everything that was filmed. The viewer's modules, in audience/, can't import this one.
import ./audience/film { Action, Beat, Prop, Thing }

// A beat as the editor's log has it. It's known by its shot and letter, as in 3c.
pub data Entry { shot: Int, letter: Char, description: Text, beat: Beat }

// A position in `entries`.
pub type BeatId = Int where 0 <= it < entries.size

pub const shot_titles: List<Text> = [
  "The heroine at dinner",
  "The proposal, take 4",
  "The proposal, take 9 (the only good one)",
  "The heroine's answer",
  "The heroine, during the soup course",
  "The heroine, afterward",
  "The captain, told that lunch has come",
  "The butler serves",
  "The butler, unaware of the camera",
  "The butler's screen test",
  "The soup",
  "The producer's spaniel",
  "The captain's entrance",
  "Odds and ends",
]

pub const entries: List<Entry> = [
  entry(1, 'a', "The heroine sits at dinner, perfectly still.", :heroine),
  entry(1, 'b', "She lifts her eyes.", :heroine, :look),
  entry(1, 'c', "She yawns. It is four in the morning.", :heroine, :feel(:boredom)),
  entry(2, 'a', "A clapperboard snaps shut.", :clapperboard),
  entry(2, 'b', "The captain waits, handsome and blank.", :captain),
  entry(2, 'c', `"Will you carry me?" he asks.`, :captain, :say(:carry_me)),
  entry(2, 'd', "He hears what he said, and scowls.", :captain, :feel(:anger)),
  entry(3, 'a', "The captain kneels with a ring, and looks up.", :captain, :look, :ring),
  entry(3, 'b', `"I have always loved you." He is magnificent.`, :captain, :say(:love_you)),
  spoiled(entry(3, 'c', `A microphone sinks in. "Will you marry me?"`, :captain, :say(:marry_me))),
  spoiled(entry(3, 'd', "The microphone comes to rest on his hair.", :captain)),
  entry(4, 'a', "The heroine's eyes swim with longing.", :heroine, :feel(:longing)),
  entry(4, 'b', `"Yes! Oh, a thousand times yes!"`, :heroine, :answer(:yes)),
  entry(4, 'c', "A sneeze is coming. Her lip curls horribly.", :heroine, :feel(:disgust)),
  entry(5, 'a', `"No," says the heroine. "I would rather die."`, :heroine, :answer(:no)),
  entry(5, 'b', "She weeps. There was a lot of onion in it.", :heroine, :feel(:sorrow)),
  entry(6, 'a', "The ring sparkles on the heroine's finger.", :heroine, prop: :ring),
  entry(6, 'b', "She beams over a rose.", :heroine, :feel(:joy), :rose),
  entry(6, 'c', "She finds the thorn, and looks murderous.", :heroine, :feel(:anger), :rose),
  entry(7, 'a', "The captain turns his head.", :captain, :look),
  entry(7, 'b', "His face is one great ache of desire.", :captain, :feel(:longing)),
  entry(7, 'c', "His face crumples. It's egg again.", :captain, :feel(:sorrow)),
  entry(8, 'a', "The butler stands by, like furniture.", :butler),
  entry(8, 'b', `"More soup?" he murmurs.`, :butler, :say(:more_soup)),
  entry(8, 'c', "He glares. He has played Lear.", :butler, :feel(:anger)),
  entry(9, 'a', "The butler peers at something.", :butler, :look),
  entry(9, 'b', "He has the ring on his little finger.", :butler, prop: :ring),
  entry(9, 'c', "He starts guiltily, and hides his hands.", :butler, :feel(:guilt)),
  entry(10, 'a', "The butler smolders, a rose in his teeth.", :butler, :feel(:longing), :rose),
  entry(10, 'b', `"Yes," he breathes. "At last, yes."`, :butler, :answer(:yes)),
  entry(11, 'a', "A bowl of soup steams in the candlelight.", :soup),
  entry(11, 'b', "The ring, lost since take 6, surfaces in it.", :soup, prop: :ring),
  entry(12, 'a', "A spaniel stares, a rose in its mouth.", :spaniel, :look, :rose),
  entry(12, 'b', "It wags its whole body.", :spaniel, :feel(:joy)),
  entry(12, 'c', "It coughs up the ring, and looks ashamed.", :spaniel, :feel(:guilt), :ring),
  entry(13, 'a', "The captain strides in with a rose.", :captain, prop: :rose),
  entry(13, 'b', "He treads where the spaniel has been, and gags.", :captain, :feel(:disgust)),
  entry(14, 'a', "The ring glitters on black velvet.", :ring),
  entry(14, 'b', "The microphone hangs alone in the moonlight.", :microphone),
]

fn entry(
  shot: Int,
  letter: Char,
  description: Str,
  subject: Thing,
  action: Action? = none,
  prop: Prop? = none,
) -> Entry {
  Entry { shot, letter, description, beat: Beat { subject, action, prop } }
}

fn spoiled(take clean: Entry) -> Entry {
  clean.beat.has_microphone = true
  clean
}

pub fn Entry.label(self) -> Text { "{@shot}{@letter}" }

// A shot's beats in order, or an empty list if there's no such shot. Shots count from 1.
pub fn beats_of(shot: Int) -> List<BeatId> {
  var ids = List<BeatId>()
  for id, logged in entries {
    if logged.shot == shot { ids.push(id) }
  }

  ids
}

test "the log lists each titled shot in order, lettered from a" {
  var labels = List<Text>()
  for shot in 1..=shot_titles.size {
    expect not beats_of(shot).is_empty()
    for letter in "abcd"[..beats_of(shot).size].chars { labels.push("{shot}{letter}") }
  }

  expect labels == entries.map(logged => logged.label())
}

test "every take of the proposal has the microphone in it" {
  proposals = entries.filter(logged => logged.beat.action == :say(:marry_me))
  expect proposals.map(logged => logged.beat.has_microphone) == [true]
}
