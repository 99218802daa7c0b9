# Saving the Love Scene

This is a game for the terminal, in which you're a film editor. The only good take of the proposal
has a microphone dangling in it. You order and trim fourteen flawed shots, and then you question
Mrs. Pym, a test viewer who has inferred a story from nothing except your cut. The studio sets you
six jobs, and each wants a different picture made from the same footage.

## Playing
With the Stet toolchain installed, build the game and start it from this folder.

    stet build && tmp/main

The game reads a line at a time. It opens with a rough cut and the memo for your first job. To do a
job, you read its memo, edit the cut, and type `screen` to run it for Mrs. Pym. The cut is accepted
if what she believes meets everything that the memo lists.

### The first job
Type what follows each `>` into a new game. `job` shows the memo again.

    > job
    JOB 1 OF 6, from the director:
    "I want my proposal, and I want it to be about two people. If the microphone
    must be there, let nobody dignify it."
      - the heroine loves the captain, and no other
      - the captain loves the heroine, and no other
      - the captain proposes to the heroine
      - the captain is going to marry the heroine
      - the ring goes from captain to heroine, and nowhere else
      - nobody looks at, speaks to or reacts to the equipment

Each shot has a number, and is made of beats such as `3a` and `3b`. A beat is the smallest piece
that you can cut. Ask her what she makes of the rough cut.

    > who does the heroine love?
     11. The heroine is in love with the microphone. Tall, dark, and such a good
         listener. [1b 3c 4a]

That's her belief number 11, and the brackets hold the beats that caused it. She assumes that people
look at and speak to whatever comes next, and react to whatever came before. In `3c` the microphone
sinks in, so the heroine's glance before it (`1b`) and her longing after it (`4a`) both go to the
microphone.

Put a clean beat of the captain before the longing. Drop the glance, and the beat in which the
butler has the ring. Then move a beat of the heroine in front of the microphone, so that the captain
swears his love to her, and screen the result.

    > add 2b after 3c
    Your cut (10 beats): 1a 3a-b 1b 3c 2b 4a-b 9b 6a

    > drop 1b 9b
    Your cut (8 beats): 1a 3a-c 2b 4a-b 6a

    > move 1a before 3c
    Your cut (8 beats): 3a-b 1a 3c 2b 4a-b 6a

    > screen
    The lights come up. Mrs. Pym puts down her knitting.
    "Now, let me see."
      1. There was a captain, a ring, a heroine and a microphone. [3a 1a 3c]
      2. The captain has the ring. [3a]
      3. The captain looks at the heroine. [3a 1a]
      4. The captain swears undying love to the heroine. [3b 1a]
      5. The captain proposes to the heroine. [3c 4a]
      6. The heroine longs for the captain. [2b 4a]
      7. The heroine says yes to the captain. [3c 4b]
      8. The ring passes from the captain to the heroine. [3a 6a]
    "So it's perfectly obvious."
      9. The heroine is in love with the captain. It's the uniform. [3c 2b 4a-b]
     10. The captain is in love with the heroine. Well, who wouldn't be?
         [3a-b 1a 3c 4a]
     11. The captain is going to marry the heroine. I shall need a hat. [3c 4a-b]

    For the director:
      [x] the heroine loves the captain, and no other
      [x] the captain loves the heroine, and no other
      [x] the captain proposes to the heroine
      [x] the captain is going to marry the heroine
      [x] the ring goes from captain to heroine, and nowhere else
      [x] nobody looks at, speaks to or reacts to the equipment

    PRINT IT! The director weeps, and explains that he always saw it that way.

    JOB 2 OF 6, from the export office:
    "We can't afford subtitles. Please get them engaged without anybody saying
    anything."
      - the captain is going to marry the heroine
      - nobody says a word

"PRINT IT!" means that the cut is accepted. Only `screen` marks a job. You may do the jobs in any
order, and your cut carries over from one to the next.

### Commands
You can name footage by a shot (`3`), a beat (`3b`) or a run of beats (`3a-c`). Two or more dots, an
ellipsis or an en dash will do for the hyphen.

| Command | What it does |
|-|-|
| `bin`, `cut` | These list all of the footage, and your cut. |
| `add 7b after 4a` | This splices footage in `after` or `before` other footage, or `first` or `last`. There's one print of each beat, so adding one that's already in the cut moves it. |
| `move 3 first` | This does the same, but takes only the named beats that are in your cut. |
| `drop 9b` | This takes footage out. |
| `trim 3b-c` | This keeps only that much of shot 3. |
| `order 1b 3 4a-b` | This replaces the whole cut. |
| `undo` | This takes back an edit. |
| `screen` | This has her retell the scene, and marks your job. |
| `why 4` | This has her explain her belief number 4. The numbers last until your next edit. |
| `jobs`, `job 3`, `hint` | These list the jobs, take up another, and give a hint. |
| `help`, `quit` | These list the commands, and end the game. |

Nothing is saved, but you can type the list after "Your cut" back in after `order`.

## Questioning her
Any line that isn't a command is taken as a question about the cut as it stands, whether or not
you've screened it. She takes one question to a line, and won't be asked who or what didn't do
something. For her reasons, put "why" before the question, or put `why` or `why not` after its
question mark or on the next line.

She knows the heroine, captain, butler, spaniel, soup, ring, rose, microphone and clapperboard, by
those names and a few more, such as "dog" and "flower". "She" is the heroine, and "he" is the
captain.

### Plain questions
These get a straight answer, if the line is exactly one of the forms. A and B are single names, with
or without "the".

| About | Forms |
|-|-|
| love | does A love B; is A in love with B |
| jealousy | is A jealous of B |
| an engagement | is A engaged to B; are A and B engaged; will A marry B; is A going to marry B |
| a theft | did A steal the ring |
| a feeling | is A happy, sad, angry, bored, disgusted or guilty; who is sad (or any of those). "With", "at", "about" or "by" B may follow |
| a prop | does A have the ring, or the rose; who has the ring, or the rose; what is A holding |
| what several hold | what are A and B holding, with two or more names. "Is" and "or" will do too |

Except for a prop, "was" and "did" will do for "is" and "does". Opening with "isn't", "doesn't",
"won't" or the like changes nothing.

    > order 3a-b 4a 6a 3c 11a 5a
    Your cut (7 beats): 3a-b 4a 6a 3c 11a 5a

    > who has the ring?
      6. The ring passes from the captain to the heroine. [3a 6a]

    > does she love him?
    "No, dear."

    > why not
      5. The heroine longs for the captain. [3b 4a]
         Counts 3.
      8. The heroine says no to the captain. [3c 5a]
         Counts -3.
    "That makes 0, and love takes 3."

### Other questions about the story
Any other question gets the beliefs on its topic, with no yes or no. That includes near misses such
as "who's sad?", "were A and B engaged?", "does she not love him?" and "does he have ring?"

    > order 3c 4a
    Your cut (2 beats): 3c 4a

    > who does the heroine love?
      4. The heroine is in love with the microphone. Tall, dark, and such a good
         listener. [3c 4a]

    > why 3
      3. The heroine longs for the microphone. [3c 4a]
       - People react to whatever came before.
           3c  A microphone sinks in. "Will you marry me?"       speaks ->
           4a  The heroine's eyes swim with longing.             <- longing

She knows a few more turns of phrase.
- "His" is the captain, unless a name that she knows comes earlier ("does she return his love?") or
  straight after it ("his ring").
- "What disgusted A?" and "who disgusted A?" mean "what is A disgusted by?", which gets all of A's
  feelings. The same goes for "revolted", "bored" and "delighted". The line can have no other word,
  apart from a "why" at either end.
- If two names come straight before "loved", with at most "the" between them, the second does the
  loving. The first doesn't narrow it, so "who was the woman he loved?" gets all of his loves.
- A question about love with any form of "say", "declare" or "swear" gets the declarations as well
  as the loves of those that it asks about, in the order of her retelling. "Declaration" counts as a
  form, and there she takes none of these words for the name of a thing.

There's a limit. Outside the forms listed on this page, she goes by key words and their order, so
she may take a question the wrong way round, or deny what she saw. "What disgusted the heroine
most?" gets what others feel about the heroine. `screen` gives all that she believes.

### Questions about footage
To learn what some footage is doing for you, ask exactly "what about F", "what did you see in F" or
"what did you make of F". F is one shot (`4`), beat (`3c`) or forward run (`3a-b`), and "shot" may
come before it. She recalls those of its beats that are in your cut, in the cut's order, so `3a-z`
is all that she saw of shot 3. Then she gives each belief that cites any of them, or else says that
she made nothing of it.

    > order 4a 1a 2b
    Your cut (3 beats): 4a 1a 2b

    > what did you see in shot 2?
         2b  The captain waits, handsome and blank.
      1. There was a heroine and a captain. [4a 2b]

    > what about 1a?
         1a  The heroine sits at dinner, perfectly still.
    "I made nothing of it, dear."

Footage that isn't in your cut gets just that remark, even if there's no such footage. So she
doesn't point out a mistyped name, as a command would.

With `why` or `why not`, after the question mark or on the next line, she recalls nothing, and
explains those beliefs or repeats the remark. `why 3c` and `why 3a-b` are short for that, but
`why 3` is belief number 3. A "why" can't go anywhere else in these questions.

### Words that she doesn't know
If you ask about something that you cut, she denies it: "What ring? I saw no ring." A word that she
doesn't know gets the same reply if it follows "a", "an" or "the", so "is the vicar his rival?" gets
"What vicar? I saw no vicar." She passes over her own key words, a word with a name straight after
it ("the handsome captain"), and a short list of others, such as "the end" and "the couple".

That rule has a limit, since she goes by a word's place and not its meaning.
- She may deny what she saw, or what isn't a thing at all. She'll say "What man?", "What finger?"
  and, of "the tall dark captain", "What tall?"
- She recognizes her names wherever they stand, but an unknown word only by that rule. So in these
  cases, her reply can show that a dog is in the bin and a vicar isn't:
  - The word isn't straight after "a", "an" or "the", as in "my vicar" or "the old vicar".
  - A name comes straight after it, as in "is the vicar she loves jealous?"
  - Nothing else in the line is a name or tells her the topic. "Tell me about the vicar" and "who
    has the gun?" get "I don't follow".

## What's proved
The statements in this section have been proved by machine, so they hold for every cut. The numbers
are those of the rules in NOTES.md.

The proofs begin once your line has been read, so they don't show that she understood it. For a
question about the story, they end once she has chosen her answer, and printing it is only tested.
They trust the game's own record of what each beat shows, and they don't rule out a crash.

**She knows only your cut (1).**
- Her retelling, her answers and `why` depend only on the cut as it stands and on what you ask,
  however the cut was reached. All that she keeps is your last question, for a bare `why`.
- She has a belief about a person or a thing just when it's on the screen.
- If she finds anything else named in your question, she gives no beliefs. That her remark doesn't
  show whether the thing is in the bin is only tested.
- A line that she takes for two questions, or for one about what didn't happen, gets her refusal to
  answer, and no beliefs.

**Each belief points to its causes (2).**
- It rests on at least one beat, and every beat that it rests on is in the cut and shows what she
  took it to show.
- She concludes love, an engagement, a refusal, butting in, jealousy or theft just when the rules in
  NOTES.md call for it, with the weights given there. A conclusion rests on what its rule needs, and
  on nothing else. For a love, that's every sign for or against it.
- The shots cited beside a belief, and the beats that `why` lists, are just those that it rests on.
  Writing out their names is only tested.
- She never has anyone marry a suitor whom she says they've turned down, unless they make a proposal
  of their own. In this footage, only the captain proposes.
- No move of the ring is both a theft and the grounds of an engagement (7).

**A prop changes hands only in the edit (3).**
- She believes in a handover just when the cut shows the prop with one holder and next with another.
- A theft cites both positions of the ring, and the thief's own guilty face then or later. An
  engagement cites either a proposal and a later yes, or both positions of the ring. A love that
  counts a gift of the rose cites both of its positions.

**People look forward and react back (4).**
- People look at and speak to the next thing on the screen other than themselves, and react to the
  last such thing. If the microphone is in that other beat, it's the thing, whoever else is there.
- An answer is to the last question from someone else.
- She misses no look, line, feeling or answer, and counts none twice.

**A plain question gets a straight answer (1, 8, 9).** These hold if she has seen everything that it
names.
- Asked for a yes or a no, she says Yes just when one of her beliefs bears it out, and No just when
  none does. With a yes, she gives just the beliefs that say so.
- Her reasons against a love are just its signs, each counted at its weight in NOTES.md. The counts
  add up to her sum, and it's under 3.
- Her reasons for any no are among her beliefs about the cut as it stands.
- Asked what several are holding, she gives just the beliefs that she'd give for each alone: those
  that are her last word on a prop, and leave it with one of them. Their order is only tested.

**A question about footage gets the beliefs that cite it (2, 10).**
- She gives a belief just when it cites a beat of that footage, once and in order, or else says that
  she made nothing of it. With "why", she explains the same beliefs.
- Without "why", she first recalls just those of its beats that are in the cut, in the cut's order.
- If none of it is in the cut, she says only that she made nothing of it, whether or not it was ever
  filmed (1).
- No question changes the cut, and her beliefs and their numbers depend on nothing else.

**An edit changes only what it names (5).**
- No beat is in the cut twice. An add, a move, a drop or a trim leaves the other footage in its
  order, and one that's refused changes nothing.
- `move` never changes which beats are in the cut.
- A drop or a trim takes out just what you asked it to. Where `add` and `move` put the footage is
  only tested, and so is that no good edit is refused.
- Nothing but an edit or `undo` changes the cut, and `undo` brings back the cut from before the last
  edit that changed it.

## What's only tested
These have been tried on many cuts and questions, but haven't been proved for all of them.
- The game reads a line rightly: which command it is, which footage it names, what a question asks,
  which of its words name things (1), and whether she turns it away.
- A refused edit gives the right reason.
- `why 4` explains belief number 4, and not another.
- Each beat shows what its description says.
- She picks the right beliefs for a question on a topic, and the right remark to go with them, such
  as "I never saw it change hands."
- She picks the right beliefs to follow a No, and the right reasons for a no about anything but
  love, and "who" covers everyone. The tests work out the answer to every plain question a second
  time, from her printed retelling alone, with random lists of names for what several are holding.
- The brackets, as printed, match the footage that you asked about. Every shot, beat and run is
  checked against her printed retelling in the same way.
- Her words name nothing but what she has seen and what you've just asked about (1). Her rule on
  engagements is the exception, as it speaks of "a ring" whatever is in the cut. The beats that she
  lists are described as in `bin`, so they may mention something out of shot, as `13b` does.
- She says who has a prop when she first sees it, and her last word on a prop leaves it with its
  last holder in the cut.
- Her wording, the spelling of shot names and the wrapping of lines are right. A retelling or an
  answer is printed as she chose it, with its Yes or No, its counts and each of its beliefs.
- Each job can be done (6) and is marked rightly, and the game can be played to its end.

To run the proofs and the tests, type `stet prove` and then `stet test --scripts`.

## The code
The editor's side is in src/. `main` reads and prints, and `session` turns each line into a reply.
`command` says which command a line is, and leaves any other line to `query`. `footage`, `strip`,
`notation` and `listing` hold, edit, name and list the film, and `jobs` and `desk` set and mark the
jobs. `screening` runs a cut for the viewer, and sets her words beside the names of the shots.

The viewer's side is in src/audience/. It's given only the beats on the screen, and the compiler
refuses it any import from the editor's side.
- `watching` turns beats into impressions, `story` draws conclusions from those, and `viewer` lists
  her beliefs.
- The modules in reading/ turn a line into a `question`. `words` splits it, and `sentence` finds its
  "why" or turns it away. Then `query` tries it as a question about footage, as a `plain` one and as
  a `topical` one. `vocabulary` has the words that she knows, and `names` finds what they name.
- `answering` chooses an `answer`, and leaves plain questions to `straight`.
- `voice` puts her beliefs and her remarks into words.
- `evidence` and `reasons` state what her beliefs are proved against, and `bearing_out` does so for
  her straight answers. They stay apart from the code that they judge.

The tests that run real footage for her are in src/, since they need both sides, and they share
helpers.tests. question.tests covers how a question is read, slow_model.tests works out her answers
a second time, and main.tests replays the whole games in src/transcripts/. test/run.sh gives the
built program its largest inputs.
