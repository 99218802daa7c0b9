SAVING THE LOVE SCENE

"Moonlight at Merrow" opens on Friday. The cast has gone to Portugal, the set
is firewood, and the only good take of the proposal has a microphone dangling
in it. You are the editor.

Mrs. Pym, the test viewer, hasn't read the script. She assumes that people
look at and speak to whatever comes next (->), and react to whatever came
before (<-).

Your cut (9 beats): 1a 3a-b 1b 3c 4a-b 9b 6a
     1a  The heroine sits at dinner, perfectly still.
     3a  The captain kneels with a ring, and looks up.     looks ->
     3b  "I have always loved you." He is magnificent.     speaks ->
     1b  She lifts her eyes.                               looks ->
     3c  A microphone sinks in. "Will you marry me?"       speaks ->
     4a  The heroine's eyes swim with longing.             <- longing
     4b  "Yes! Oh, a thousand times yes!"                  <- answers
     9b  He has the ring on his little finger.
     6a  The ring sparkles on the heroine's finger.

JOB 1 OF 6, from the director:
"I want my proposal, and I want it to be about two people. If the microphone
must be there, let nobody dignify it."
  - the heroine loves the captain, and no other
  - the captain loves the heroine, and no other
  - the captain proposes to the heroine
  - the captain is going to marry the heroine
  - the ring goes from captain to heroine, and nowhere else
  - nobody looks at, speaks to or reacts to the equipment

Type screen to try it on her, bin for more footage, or help for the commands.

