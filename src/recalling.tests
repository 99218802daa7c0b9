// Questions about footage, typed into a whole game.
import ./helpers { play }

const made_nothing = `"I made nothing of it, dear."`
const not_followed = `"I don't follow, dear." Type help for the commands, and some questions.`

const rough_cast: List<Text> = [
  "  1. There was a heroine, a captain, a ring, a microphone and a butler.",
  "     [1a 3a 3c 9b]",
]

const rough_handovers: List<Text> = [
  "  9. The ring passes from the captain to the butler. [3a 9b]",
  " 10. The ring passes from the butler to the heroine. [9b 6a]",
]

test "she recalls a beat, and gives each belief that cites it" {
  expect play(["what about 3c?"]) == [
    `     3c  A microphone sinks in. "Will you marry me?"       speaks ->`,
    "  1. There was a heroine, a captain, a ring, a microphone and a butler.",
    "     [1a 3a 3c 9b]",
    "  5. The heroine looks at the microphone. [1b 3c]",
    "  6. The captain proposes to the heroine. [3c 4a]",
    "  7. The heroine longs for the microphone. [3c 4a]",
    "  8. The heroine says yes to the captain. [3c 4b]",
    " 11. The heroine is in love with the microphone. Tall, dark, and such a good",
    "     listener. [1b 3c 4a]",
    " 12. The captain is in love with the heroine. Well, who wouldn't be?",
    "     [3a-b 1b 3c 4a]",
    " 13. The captain is going to marry the heroine. I shall need a hat. [3c 4a-b]",
  ]
  expect play(["What did you make of 9B"])
    == ["     9b  He has the ring on his little finger."] + rough_cast + rough_handovers
  expect play(["what did you make of shot 1a?"])
    == ["     1a  The heroine sits at dinner, perfectly still."] + rough_cast
}

test "she recalls a shot in the order that she saw it, and gives each belief once" {
  expect play(["order 4c 3a-b 4a 2b 4b", "what did you see in shot 4?"]) == [
    "     4c  A sneeze is coming. Her lip curls horribly.       <- disgust",
    "     4a  The heroine's eyes swim with longing.             <- longing",
    `     4b  "Yes! Oh, a thousand times yes!"                  <- answers`,
    "  1. There was a heroine, a captain and a ring. [4c 3a]",
    "  2. The heroine is revolted by something, but I came in too late to see what.",
    "     [4c]",
    "  4. The captain looks at the heroine. [3a 4a]",
    "  5. The captain swears undying love to the heroine. [3b 4a]",
    "  6. The heroine longs for the captain. [3b 4a]",
    "  7. The heroine says yes, though nobody has asked anything. [4b]",
    "  8. The heroine is in love with the captain. It's the uniform. [3b 4a]",
    "  9. The captain is in love with the heroine. Well, who wouldn't be? [3a-b 4a]",
  ]
  expect play(["order 7a 11a-b", "what about 11?"]) == [
    "    11a  A bowl of soup steams in the candlelight.",
    "    11b  The ring, lost since take 6, surfaces in it.",
    "  1. There was a captain, a soup and a ring. [7a 11a-b]",
    "  2. The captain looks at the soup. [7a 11a]",
    "  3. The soup has the ring in it. [11b]",
  ]
}

test "a run is written as for any command" {
  run = each("3a-b", "3a..b", "3A-3B", "3a…b", "3a–b")
  expect play(["order 4c 3a-b 4a 2b 4b", "what about {run}?"]) == [
    "     3a  The captain kneels with a ring, and looks up.     looks ->",
    `     3b  "I have always loved you." He is magnificent.     speaks ->`,
    "  1. There was a heroine, a captain and a ring. [4c 3a]",
    "  3. The captain has the ring. [3a]",
    "  4. The captain looks at the heroine. [3a 4a]",
    "  5. The captain swears undying love to the heroine. [3b 4a]",
    "  6. The heroine longs for the captain. [3b 4a]",
    "  8. The heroine is in love with the captain. It's the uniform. [3b 4a]",
    "  9. The captain is in love with the heroine. Well, who wouldn't be? [3a-b 4a]",
  ]
}

test "what she makes of a beat depends on where it stands" {
  guilt = "     9c  He starts guiltily, and hides his hands.          <- guilt"
  expect play(["order 6a 9b-c", "what about 9c?"]) == [
    guilt,
    "  4. The butler feels guilty about the heroine. [6a 9c]",
    "  5. The butler stole the ring from the heroine. It's always the quiet ones.",
    "     [6a 9b-c]",
  ]
  expect play(["order 6a 9b-c", "what about 9c?", "order 9c 6a 9b", "what about 9c?"]) == [
    guilt,
    "  1. There was a butler, a heroine and a ring. [9c 6a]",
    "  2. The butler feels guilty about something, but I came in too late to see",
    "     what. [9c]",
  ]
}

test "she says when she made nothing of a beat, and why repeats just the remark" {
  expect play(["order 4a 1a 2b", "what about 1a?"])
    == ["     1a  The heroine sits at dinner, perfectly still.", made_nothing]
  expect play(["order 4a 1a 2b", "what about 1a?", "why not"]) == [made_nothing]
}

test "why explains the beliefs one by one, and recalls nothing" {
  why = each("why", "why not")
  explained = play(["why 1"]) + play(["why 9"]) + play(["why 10"])
  expect play(["What did you make of 9B", why]) == explained
  expect play(["what about 9b? {why}"]) == explained
  expect play(["order 4a 1a 2b", "what did you see in 2b? {why}"]) == [
    "  1. There was a heroine and a captain. [4a 2b]",
    "   - The heroine comes into the picture.",
    "       4a  The heroine's eyes swim with longing.             <- longing",
    "   - The captain comes into the picture.",
    "       2b  The captain waits, handsome and blank.",
  ]
}

test "why and a beat or a run is short for asking about it and then why" {
  expect play(["why 6a"]) == [
    " 10. The ring passes from the butler to the heroine. [9b 6a]",
    "   - I saw it in one place, and then in the other.",
    "       9b  He has the ring on his little finger.",
    "       6a  The ring sparkles on the heroine's finger.",
  ]
  expect play(["order 4a 1a 2b", "why 1a"]) == [made_nothing]
  expect play(["order 7a 11a-b", "why 11a-b"]) == [
    "  1. There was a captain, a soup and a ring. [7a 11a-b]",
    "   - The captain comes into the picture.",
    "       7a  The captain turns his head.                       looks ->",
    "   - The soup comes into the picture.",
    "      11a  A bowl of soup steams in the candlelight.",
    "   - The ring comes into the picture.",
    "      11b  The ring, lost since take 6, surfaces in it.",
    "  2. The captain looks at the soup. [7a 11a]",
    "   - People look at whatever comes next.",
    "       7a  The captain turns his head.                       looks ->",
    "      11a  A bowl of soup steams in the candlelight.",
    "  3. The soup has the ring in it. [11b]",
    "   - I saw it with my own eyes.",
    "      11b  The ring, lost since take 6, surfaces in it.",
  ]

  name = each("3C", "3a-b", "3a..3b", "3d", "15a")
  due = play(["what about {name}? why"])
  expect play(["why {name}?"]) == due
  expect play(["who loves whom", "why {name}", "why"]) == due
}

test "why and a bare number still means a belief" {
  expect play(["why 6a", "why 6"]) == [
    "  6. The captain proposes to the heroine. [3c 4a]",
    "   - People speak to whatever comes next.",
    `       3c  A microphone sinks in. "Will you marry me?"       speaks ->`,
    "       4a  The heroine's eyes swim with longing.             <- longing",
  ]
}

test "she recalls only the beats that are in the cut" {
  expect play(["what about {each("3", "3a-d", "3a-z")}"]) == play(["what about 3a-c"])
  expect play(["what about 3c", "drop 3c", "why"]) == [made_nothing]
  expect play(["clear", "what about 3c"]) == [made_nothing]
}

test "she says the same of footage that was cut as of footage that was never filmed" {
  name = each("3d", "3e", "12", "12a-c", "12a-d", "15", "15a", "0")
  expect play(["what did you see in {name}"]) == [made_nothing]
  expect play(["what about {name}", "why"]) == [made_nothing]
}

test "asking changes neither the cut nor the numbers of her beliefs" {
  asked = each("what about 3c", "what did you see in 12a", "what about 4? why", "why 9b")
  for line in ["cut", "screen", "why 7", "undo"] {
    expect play(["drop 1b", asked, "why", line]) == play(["drop 1b", line])
  }
}

test "the forms all mean the same, whatever their capitals and marks" {
  opening = each("what about", "WHAT did you see in", "“What — did you make of")
  line = "{opening} {each("", "Shot ")}3C{each("", "?", ".", " ??”")}"
  expect play([line]) == play(["what about 3c?"])
}

test "her retorts come before a question about footage" {
  expect play([each("what about 3c? and 4a?", "why 3c? and 4a?", "why? 3c")])
    == [`"One question at a time, dear."`]
  expect play(["what did you not see in 3c?"]) == [`"Ask me what I saw, dear, not what I didn't."`]
}

test "a line that isn't exactly one of the forms is no question about footage" {
  expect play(["what about the butler?"]) == rough_cast + rough_handovers
  expect play(["what did you see in 3c and 4a?"]) == play(["what did you see?"])
  expect play(["why what did you see in 3c?"]) == play(["what did you see? why"])
  for line in [
    "what about 3c and 4a?",
    "what about 3c 4a",
    "what about 3a.3c",
    "what about 3c-a",
    "what about 3a-4b",
    "what about 3c why",
    "what about shot",
    "what about shot shot 3",
    "what about beat 3c",
    "what did you make 3c",
    "so what about 3c",
    "what 3c",
    "why 3c 4a",
    "why not 3c",
    "why shot 3",
    "why shot 3c",
    "“why 3",
  ] {
    expect play([line]) == [not_followed]
  }
}
