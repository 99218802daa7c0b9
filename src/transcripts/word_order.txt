> who is loved by the captain?
 12. The captain is in love with the heroine. Well, who wouldn't be?
     [3a-b 1b 3c 4a]

> by whom is she loved?
 12. The captain is in love with the heroine. Well, who wouldn't be?
     [3a-b 1b 3c 4a]

> are she and the captain in love?
 12. The captain is in love with the heroine. Well, who wouldn't be?
     [3a-b 1b 3c 4a]

> who do she and he love?
 11. The heroine is in love with the microphone. Tall, dark, and such a good
     listener. [1b 3c 4a]
 12. The captain is in love with the heroine. Well, who wouldn't be?
     [3a-b 1b 3c 4a]

> is there love between the captain and the heroine?
 12. The captain is in love with the heroine. Well, who wouldn't be?
     [3a-b 1b 3c 4a]

> does the butler know who she loves?
 11. The heroine is in love with the microphone. Tall, dark, and such a good
     listener. [1b 3c 4a]

> what was said to her by the captain?
  4. The captain swears undying love to the heroine. [3b 1b]
  6. The captain proposes to the heroine. [3c 4a]

> what is she looking at?
  5. The heroine looks at the microphone. [1b 3c]

> would she marry him?
  6. The captain proposes to the heroine. [3c 4a]
 13. The captain is going to marry the heroine. I shall need a hat. [3c 4a-b]

> tell me about the butler
  1. There was a heroine, a captain, a ring, a microphone and a butler.
     [1a 3a 3c 9b]
  9. The ring passes from the captain to the butler. [3a 9b]
 10. The ring passes from the butler to the heroine. [9b 6a]

> order 13a 3a 6b
Your cut (3 beats): 13a 3a 6b

> who had the ring?
"I never saw it change hands."
  3. The captain has the ring. [3a]

> who had the rose?
  2. The captain has the rose. [13a]
  5. The rose passes from the captain to the heroine. [13a 6b]

