> order 3b 1a 10a 2d
Your cut (4 beats): 3b 1a 10a 2d

> why 8
  8. The captain is jealous of the butler. There'll be a duel. [3b 1a 10a 2d]
     Nobody glares at a rival like that for nothing.
   - The captain swears undying love to the heroine. People speak to whatever
     comes next.
       3b  "I have always loved you." He is magnificent.     speaks ->
       1a  The heroine sits at dinner, perfectly still.
   - The butler longs for the heroine. People react to whatever came before.
       1a  The heroine sits at dinner, perfectly still.
      10a  The butler smolders, a rose in his teeth.         <- longing
   - The captain is furious with the butler. People react to whatever came
     before.
      10a  The butler smolders, a rose in his teeth.         <- longing
       2d  He hears what he said, and scowls.                <- anger

> order 2b 4a 1c 8a 5b 7c 6b
Your cut (7 beats): 2b 4a 1c 8a 5b 7c 6b

> who does she love? why
  8. The heroine is in love with the captain. It's the uniform.
     [2b 4a 1c 7c 6b]
     I weighed every sign, for and against.
   - The heroine longs for the captain. People react to whatever came before.
       2b  The captain waits, handsome and blank.
       4a  The heroine's eyes swim with longing.             <- longing
   - The heroine is bored stiff by the captain. People react to whatever came
     before. That did give me pause.
       2b  The captain waits, handsome and blank.
       1c  She yawns. It is four in the morning.             <- boredom
   - The heroine is delighted with the captain. People react to whatever came
     before.
       7c  His face crumples. It's egg again.                <- sorrow
       6b  She beams over a rose.                            <- joy

> order 3c 5a 10b
Your cut (3 beats): 3c 5a 10b

> are they engaged? why
  2. The captain proposes to the heroine. [3c 5a]
   - People speak to whatever comes next.
       3c  A microphone sinks in. "Will you marry me?"       speaks ->
       5a  "No," says the heroine. "I would rather die."     <- answers
  5. The heroine has turned the captain down. I could hardly look. [3c 5a]
     There was a proposal, and the last word on it was no.
   - The captain proposes to the heroine. People speak to whatever comes next.
       3c  A microphone sinks in. "Will you marry me?"       speaks ->
       5a  "No," says the heroine. "I would rather die."     <- answers
   - The heroine says no to the captain. That was the last question anyone
     else had asked.
       3c  A microphone sinks in. "Will you marry me?"       speaks ->
       5a  "No," says the heroine. "I would rather die."     <- answers
  6. The butler answered the captain's proposal, but it was put to another.
     Awkward. [3c 5a 10b]
     The question went one way, and the answer came from another.
   - The captain proposes to the heroine. People speak to whatever comes next.
       3c  A microphone sinks in. "Will you marry me?"       speaks ->
       5a  "No," says the heroine. "I would rather die."     <- answers
   - The butler says yes to the captain. That was the last question anyone
     else had asked.
       3c  A microphone sinks in. "Will you marry me?"       speaks ->
      10b  "Yes," he breathes. "At last, yes."               <- answers

> order 1a 7b 3a 4a 6a
Your cut (5 beats): 1a 7b 3a 4a 6a

> why will she marry him?
  9. The captain is going to marry the heroine. I shall need a hat.
     [1a 7b 3a 4a 6a]
     It takes a proposal and a yes, or a ring between two people in love.
   - The captain longs for the heroine. People react to whatever came before.
       1a  The heroine sits at dinner, perfectly still.
       7b  His face is one great ache of desire.             <- longing
   - The captain looks at the heroine. People look at whatever comes next.
       3a  The captain kneels with a ring, and looks up.     looks ->
       4a  The heroine's eyes swim with longing.             <- longing
   - The heroine longs for the captain. People react to whatever came before.
       3a  The captain kneels with a ring, and looks up.     looks ->
       4a  The heroine's eyes swim with longing.             <- longing
   - The ring passes from the captain to the heroine. I saw it in one place,
     and then in the other.
       3a  The captain kneels with a ring, and looks up.     looks ->
       6a  The ring sparkles on the heroine's finger.

