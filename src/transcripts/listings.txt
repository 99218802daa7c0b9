> help
Footage is named by shot (3), by beat (3b) or by a run of beats (3a-c).

  bin                  list all the footage; * marks what's in your cut
  bin 3 4              list just those shots
  cut                  list your cut
  add 7b               splice footage in at the end
  add 7b after 4a      ...or after, before, first, last
  move 3 first         like add, but only the beats that are in your cut
  drop 9b              take footage out
  trim 3b-c            keep only this much of shot 3
  order 1b 3 4a-b      replace the whole cut (clear empties it)
  undo                 take back an edit
  screen               run your cut for Mrs. Pym, the test viewer
  why 4                have her show what caused her belief number 4
  job, jobs, job 3     reread your job, list them all, or take up another
  hint                 ask the projectionist
  quit                 go home

Or ask her about your cut, and follow up with why:

  who loves whom?                  how does the heroine feel about the soup?
  are they engaged?                what is the captain looking at?
  where is the ring?               did you see a microphone?

These plain questions get a straight answer. A and B are single names. Put
why in front, or follow up with why or why not, to hear her reasons.

  does A love B?                   is A in love with B?
  is A jealous of B?               did A steal the ring?
  is A engaged to B?               are A and B engaged?
  will A marry B?                  is A going to marry B?
  is A sad? is A sad about B?      who is sad? who is sad about B?
  does A have the ring?            who has the ring?
  what is A holding?               what are A and B holding?

For sad, you may say happy, angry, bored, disgusted or guilty, and for about,
with, at or by. She'll say who has the rose, too.

Before you drop a shot, a beat or a run, ask what it's doing for you. Follow
up with why, or just type why 3c or why 3a-b, to hear her reasons.

  what about 3c?                   what did you see in shot 4?
  what did you make of 3a-b?

> bin
Shot 1: The heroine at dinner
  *  1a  The heroine sits at dinner, perfectly still.
  *  1b  She lifts her eyes.                               looks ->
     1c  She yawns. It is four in the morning.             <- boredom
Shot 2: The proposal, take 4
     2a  A clapperboard snaps shut.
     2b  The captain waits, handsome and blank.
     2c  "Will you carry me?" he asks.                     speaks ->
     2d  He hears what he said, and scowls.                <- anger
Shot 3: The proposal, take 9 (the only good one)
  *  3a  The captain kneels with a ring, and looks up.     looks ->
  *  3b  "I have always loved you." He is magnificent.     speaks ->
  *  3c  A microphone sinks in. "Will you marry me?"       speaks ->
     3d  The microphone comes to rest on his hair.
Shot 4: The heroine's answer
  *  4a  The heroine's eyes swim with longing.             <- longing
  *  4b  "Yes! Oh, a thousand times yes!"                  <- answers
     4c  A sneeze is coming. Her lip curls horribly.       <- disgust
Shot 5: The heroine, during the soup course
     5a  "No," says the heroine. "I would rather die."     <- answers
     5b  She weeps. There was a lot of onion in it.        <- sorrow
Shot 6: The heroine, afterward
  *  6a  The ring sparkles on the heroine's finger.
     6b  She beams over a rose.                            <- joy
     6c  She finds the thorn, and looks murderous.         <- anger
Shot 7: The captain, told that lunch has come
     7a  The captain turns his head.                       looks ->
     7b  His face is one great ache of desire.             <- longing
     7c  His face crumples. It's egg again.                <- sorrow
Shot 8: The butler serves
     8a  The butler stands by, like furniture.
     8b  "More soup?" he murmurs.                          speaks ->
     8c  He glares. He has played Lear.                    <- anger
Shot 9: The butler, unaware of the camera
     9a  The butler peers at something.                    looks ->
  *  9b  He has the ring on his little finger.
     9c  He starts guiltily, and hides his hands.          <- guilt
Shot 10: The butler's screen test
    10a  The butler smolders, a rose in his teeth.         <- longing
    10b  "Yes," he breathes. "At last, yes."               <- answers
Shot 11: The soup
    11a  A bowl of soup steams in the candlelight.
    11b  The ring, lost since take 6, surfaces in it.
Shot 12: The producer's spaniel
    12a  A spaniel stares, a rose in its mouth.            looks ->
    12b  It wags its whole body.                           <- joy
    12c  It coughs up the ring, and looks ashamed.         <- guilt
Shot 13: The captain's entrance
    13a  The captain strides in with a rose.
    13b  He treads where the spaniel has been, and gags.   <- disgust
Shot 14: Odds and ends
    14a  The ring glitters on black velvet.
    14b  The microphone hangs alone in the moonlight.

> show 2a 14a
     2a  A clapperboard snaps shut.
    14a  The ring glitters on black velvet.

>
> list
Your cut (9 beats): 1a 3a-b 1b 3c 4a-b 9b 6a
     1a  The heroine sits at dinner, perfectly still.
     3a  The captain kneels with a ring, and looks up.     looks ->
     3b  "I have always loved you." He is magnificent.     speaks ->
     1b  She lifts her eyes.                               looks ->
     3c  A microphone sinks in. "Will you marry me?"       speaks ->
     4a  The heroine's eyes swim with longing.             <- longing
     4b  "Yes! Oh, a thousand times yes!"                  <- answers
     9b  He has the ring on his little finger.
     6a  The ring sparkles on the heroine's finger.

> job
JOB 1 OF 6, from the director:
"I want my proposal, and I want it to be about two people. If the microphone
must be there, let nobody dignify it."
  - the heroine loves the captain, and no other
  - the captain loves the heroine, and no other
  - the captain proposes to the heroine
  - the captain is going to marry the heroine
  - the ring goes from captain to heroine, and nowhere else
  - nobody looks at, speaks to or reacts to the equipment

