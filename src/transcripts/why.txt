> order 11a 4c 13b
Your cut (3 beats): 11a 4c 13b

> why, what disgusted her?
  2. The heroine is revolted by the soup. [11a 4c]
   - People react to whatever came before.
      11a  A bowl of soup steams in the candlelight.
       4c  A sneeze is coming. Her lip curls horribly.       <- disgust

> what disgusted her? why not
  2. The heroine is revolted by the soup. [11a 4c]
   - People react to whatever came before.
      11a  A bowl of soup steams in the candlelight.
       4c  A sneeze is coming. Her lip curls horribly.       <- disgust

> what disgusted her why
  2. The heroine is revolted by the soup. [11a 4c]
   - People react to whatever came before.
      11a  A bowl of soup steams in the candlelight.
       4c  A sneeze is coming. Her lip curls horribly.       <- disgust

> is she disgusted why
  2. The heroine is revolted by the soup. [11a 4c]
   - People react to whatever came before.
      11a  A bowl of soup steams in the candlelight.
       4c  A sneeze is coming. Her lip curls horribly.       <- disgust

> why is she sad
  2. The heroine is revolted by the soup. [11a 4c]
"That's all I saw in that face."

> who disgusted him, why not?
"Ask me what I saw, dear, not what I didn't."

> why not 3
"I don't follow, dear." Type help for the commands, and some questions.

> why? 3
  3. The captain is revolted by the heroine. [4c 13b]
   - People react to whatever came before.
       4c  A sneeze is coming. Her lip curls horribly.       <- disgust
      13b  He treads where the spaniel has been, and gags.   <- disgust

> screen
The lights come up. Mrs. Pym puts down her knitting.
"Now, let me see."
  1. There was a soup, a heroine and a captain. [11a 4c 13b]
  2. The heroine is revolted by the soup. [11a 4c]
  3. The captain is revolted by the heroine. [4c 13b]
"I couldn't tell you who loves whom. Is it French?"

For the director:
  [ ] the heroine loves the captain, and no other
  [ ] the captain loves the heroine, and no other
  [ ] the captain proposes to the heroine
  [ ] the captain is going to marry the heroine
  [ ] the ring goes from captain to heroine, and nowhere else
  [x] nobody looks at, speaks to or reacts to the equipment

> why
"Why what, dear?" Give the number of one of her beliefs, from 1 to 3.

