# Saving the Love Scene

A terminal game. The only good take of the proposal has a microphone dangling in it, and you're the
editor. Order and trim fourteen flawed shots, then question Mrs. Pym, a test viewer who has inferred
a story from nothing except your cut. The studio has six different pictures that it wants made from
the same footage.

    stet build && tmp/main

It reads a line at a time. `bin` lists the footage, `add`, `move`, `drop`, `trim` and `order` edit
it, `screen` runs the cut for her, and `help` has the rest. Anything else is taken as a question.
`move` takes only the named beats that are in your cut, where `add` brings in the others too.
A run of beats is `3a-c`, where two or more dots, an ellipsis or an en dash will do for the hyphen.

    > order 3c 4a
    Your cut (2 beats): 3c 4a

    > who does the heroine love?
      4. The heroine is in love with the microphone. Tall, dark, and such a good
         listener. [3c 4a]

    > why 3
      3. The heroine longs for the microphone. [3c 4a]
       - People react to whatever came before.
           3c  A microphone sinks in. "Will you marry me?"       speaks ->
           4a  The heroine's eyes swim with longing.             <- longing

    > who has the ring?
    "What ring? I saw no ring."

## Plain questions
These get a straight answer. A and B are single names, with or without "the".

| About | Forms |
|-|-|
| love | does A love B; is A in love with B |
| jealousy | is A jealous of B |
| an engagement | is A engaged to B; are A and B engaged; will A marry B; is A going to marry B |
| a theft | did A steal the ring |
| a feeling | is A happy, sad, angry, bored, disgusted or guilty; who is sad (or any of those). "With", "at", "about" or "by" B may follow |
| a prop | does A have the ring, or the rose; who has the ring, or the rose; what is A holding |
| what several hold | what are A and B holding, with two or more names. "Is" and "or" will do too |

Except for a prop, "was" and "did" will do for "is" and "does". Opening with "isn't", "doesn't",
"won't" or the like changes nothing. Any other question gets the beliefs on its topic, with no yes
or no.

For her reasons, put "why" before the question, or `why` or `why not` after its question mark or on
the next line.

    > order 3a-b 4a 6a 3c 11a 5a
    Your cut (7 beats): 3a-b 4a 6a 3c 11a 5a

    > who has the ring?
      6. The ring passes from the captain to the heroine. [3a 6a]

    > does she love him?
    "No, dear."

    > why not
      5. The heroine longs for the captain. [3b 4a]
         Counts 3.
      8. The heroine says no to the captain. [3c 5a]
         Counts -3.
    "That makes 0, and love takes 3."

## Other questions
She answers these by their topic, and knows a few more turns of phrase.
- "His" is the captain, unless a name comes earlier ("does she return his love?") or straight after
  it ("his ring").
- "What disgusted A?" and "who disgusted A?" mean "what is A disgusted by?" Likewise for "revolted",
  "bored" and "delighted".
- In "who was the woman he loved?", the second of the two names does the loving.
- A question about love with any form of "say", "declare" or "swear" gets the declarations too.

There's a limit. Outside the forms listed on this page, she goes by key words and their order, so
she may take a question the wrong way round, or deny what she saw. "What disgusted the heroine
most?" gets what others feel about the heroine. `screen` gives all that she believes.

## Questions about footage
To learn what some footage is doing for you, ask "what about F", "what did you see in F" or "what
did you make of F". F is one shot (`4`), beat (`3c`) or run (`3a-b`), and "shot" may come before it.
She recalls those of its beats that are in your cut, and gives each belief that cites any of them.

    > order 4a 1a 2b
    Your cut (3 beats): 4a 1a 2b

    > what did you see in shot 2?
         2b  The captain waits, handsome and blank.
      1. There was a heroine and a captain. [4a 2b]

    > what about 1a?
         1a  The heroine sits at dinner, perfectly still.
    "I made nothing of it, dear."

Footage that isn't in your cut gets just that remark, even if there's no such footage.

With `why` or `why not`, after the question mark or on the next line, she explains those beliefs
and recalls nothing. `why 3c` and `why 3a-b` are short for that, but `why 3` is belief number 3.

## Words that she doesn't know
She knows the heroine, captain, butler, spaniel, soup, ring, rose, microphone and clapperboard, by
those names and a few more, such as "dog" and "she". Any other word after "a", "an" or "the" gets
the same reply as a thing that you cut: "What vicar? I saw no vicar." She passes over her own key
words, a word with a name straight after it ("the handsome captain"), and a short list of others
such as "the end" (`idioms` in src/audience/question.stet).

That rule has a limit, since she goes by a word's place and not its meaning.
- She may deny what she saw, or what isn't a thing at all: "What man?", "What finger?", and for "the
  tall dark captain", "What tall?"
- She recognizes her names wherever they stand, but an unknown word only by that rule. So in these
  cases, her reply can show that a dog is in the bin and a vicar isn't:
  - The word isn't straight after "a", "an" or "the": "my vicar", "the old vicar".
  - A name comes straight after it: "is the vicar she loves jealous?"
  - Nothing else in the line is a name or tells her the topic. "Tell me about the vicar" and "who
    has the gun?" get "I don't follow".

## What's proved
These hold for every cut. The numbers are those of the rules in NOTES.md.

The proofs begin once your line has been read, so they don't show that she understood it. For a
question about the story, they end once she has chosen her answer, and printing it is only tested.
They take each beat as `footage` logs it, and they don't rule out a crash.

**She knows only your cut (1).**
- Her retelling, her answers and `why` depend only on the cut as it stands and on what you ask,
  however the cut was reached. All that she keeps is your last question, for a bare `why`.
- She has a belief about a person or a thing just when it's on the screen.
- If she finds anything else named in your question, she gives no beliefs. That her remark doesn't
  show whether the thing is in the bin (7) is only tested.
- A line that she takes for two questions, or for one about what didn't happen, gets her retort and
  no beliefs.

**Each belief points to its causes (2).**
- It rests on at least one beat, and every beat that it rests on is in the cut and shows what she
  took it to show.
- She concludes love, an engagement, a refusal, butting in, jealousy or theft just when the rules in
  NOTES.md call for it, with the weights given there. A conclusion rests on what its rule needs, and
  on nothing else. For a love, that's every sign for or against it.
- The shots cited beside a belief, and the beats that `why` lists, are just those that it rests on.
  Writing out their names is only tested.
- She never has anyone marry a suitor whom she says they've turned down, unless they make a proposal
  of their own. In this footage, only the captain proposes.
- No move of the ring is both a theft and the grounds of an engagement (8).

**A prop changes hands only in the edit (3).**
- She believes in a handover just when the cut shows the prop with one holder and next with another.
- A theft cites both positions of the ring, and the thief's own guilty face then or later. An
  engagement cites either a proposal and a later yes, or both positions of the ring. A love that
  counts a gift of the rose cites both of its positions.

**People look forward and react back (4).**
- People look at and speak to the next thing on the screen other than themselves, and react to the
  last such thing. If the microphone is in that other beat, it's the thing, whoever else is there.
- An answer is to the last question from someone else.
- She misses no look, line, feeling or answer, and counts none twice.

**A plain question gets a straight answer (9, 10, 11, 15).** These hold if she has seen everything
that it names.
- Asked for a yes or a no, she says Yes just when one of her beliefs bears it out, and No just when
  none does. With a yes, she gives just the beliefs that say so.
- Her reasons against a love are just its signs, each counted at its weight in NOTES.md. The counts
  add up to her sum, and it's under 3.
- Her reasons for any no are among her beliefs about the cut as it stands.
- Asked what several are holding, she gives just the beliefs that she'd give for each alone: those
  that are her last word on a prop, and leave it with one of them. Their order is only tested.

**A question about footage gets the beliefs that cite it (12, 13).**
- She gives a belief just when it cites a beat of that footage, once and in order, or else says that
  she made nothing of it. With "why", she explains the same beliefs.
- Without "why", she first recalls just those of its beats that are in the cut, in the cut's order.
- If none of it is in the cut, she says only that she made nothing of it, whether or not it was ever
  filmed (1, 7).
- No question changes the cut, and her beliefs and their numbers depend on nothing else.

**An edit changes only what it names (5, 14).**
- No beat is in the cut twice. An add, a move, a drop or a trim leaves the other footage in its
  order, and one that's refused changes nothing.
- `move` never changes which beats are in the cut.
- A drop or a trim takes out just what you asked it to. Where `add` and `move` put the footage is
  only tested, and so is that no good edit is refused.
- Nothing but an edit or `undo` changes the cut, and `undo` brings back the cut from before the last
  edit that changed it.

## What's only tested
- Reading a line: which command it is, which footage it names, what a question asks, which of its
  words name things (7), and whether she turns it away.
- That `why 4` explains belief number 4, and not another.
- That each beat shows what its description says.
- Which of her beliefs answer a question by its topic, and other remarks, such as "I never saw it
  change hands."
- Which beliefs follow a No, which are her reasons for a no about anything but love, and that "who"
  covers everyone. Every plain question is tried against a slow model that reads only her printed
  retelling, with drawn lists of names for what several are holding.
- That the brackets, as printed, match the footage that you asked about. Every shot, beat and run
  is tried against the same slow model.
- That her words name nothing but what she has seen and what you've just asked about (1). Her rule
  on engagements is the exception, as it speaks of "a ring" whatever is in the cut.
- That she says who has a prop when she first sees it, and that her last word on a prop leaves it
  with its last holder in the cut.
- Her wording, the spelling of shot names and the wrapping of lines. Also that a retelling or an
  answer is printed as she chose it, with its Yes or No, its counts and each of its beliefs.
- That each job can be done (6), how jobs are marked, and that the game can be played to its end.

## The code
`footage`, `strip` and `notation` are the editor's side. `audience/` is the viewer's. It's given
only the beats on the screen, and the compiler refuses it any import from the editor's side, so the
tests that run real footage for her are outside it. There, `evidence` and `reasons` state what her
beliefs are proved against, and `bearing_out` does so for her straight answers. `screening` joins
the two sides, and `session` turns each line into a reply.
