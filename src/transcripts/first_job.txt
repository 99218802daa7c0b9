> screen
The lights come up. Mrs. Pym puts down her knitting.
"Now, let me see."
  1. There was a heroine, a captain, a ring, a microphone and a butler.
     [1a 3a 3c 9b]
  2. The captain has the ring. [3a]
  3. The captain looks at the heroine. [3a 1b]
  4. The captain swears undying love to the heroine. [3b 1b]
  5. The heroine looks at the microphone. [1b 3c]
  6. The captain proposes to the heroine. [3c 4a]
  7. The heroine longs for the microphone. [3c 4a]
  8. The heroine says yes to the captain. [3c 4b]
  9. The ring passes from the captain to the butler. [3a 9b]
 10. The ring passes from the butler to the heroine. [9b 6a]
"So it's perfectly obvious."
 11. The heroine is in love with the microphone. Tall, dark, and such a good
     listener. [1b 3c 4a]
 12. The captain is in love with the heroine. Well, who wouldn't be?
     [3a-b 1b 3c 4a]
 13. The captain is going to marry the heroine. I shall need a hat. [3c 4a-b]

For the director:
  [ ] the heroine loves the captain, and no other
  [x] the captain loves the heroine, and no other
  [x] the captain proposes to the heroine
  [x] the captain is going to marry the heroine
  [ ] the ring goes from captain to heroine, and nowhere else
  [ ] nobody looks at, speaks to or reacts to the equipment

> hint
The projectionist coughs. "She longs for whatever was on the screen last, and
even a ruined take may have one clean beat of the captain. Mind who looks or
speaks just before the microphone, too."

> add 2b after 3c
Your cut (10 beats): 1a 3a-b 1b 3c 2b 4a-b 9b 6a

> drop 1b 9b
Your cut (8 beats): 1a 3a-c 2b 4a-b 6a

> move 1a before 3c
Your cut (8 beats): 3a-b 1a 3c 2b 4a-b 6a

> screen
The lights come up. Mrs. Pym puts down her knitting.
"Now, let me see."
  1. There was a captain, a ring, a heroine and a microphone. [3a 1a 3c]
  2. The captain has the ring. [3a]
  3. The captain looks at the heroine. [3a 1a]
  4. The captain swears undying love to the heroine. [3b 1a]
  5. The captain proposes to the heroine. [3c 4a]
  6. The heroine longs for the captain. [2b 4a]
  7. The heroine says yes to the captain. [3c 4b]
  8. The ring passes from the captain to the heroine. [3a 6a]
"So it's perfectly obvious."
  9. The heroine is in love with the captain. It's the uniform. [3c 2b 4a-b]
 10. The captain is in love with the heroine. Well, who wouldn't be?
     [3a-b 1a 3c 4a]
 11. The captain is going to marry the heroine. I shall need a hat. [3c 4a-b]

For the director:
  [x] the heroine loves the captain, and no other
  [x] the captain loves the heroine, and no other
  [x] the captain proposes to the heroine
  [x] the captain is going to marry the heroine
  [x] the ring goes from captain to heroine, and nowhere else
  [x] nobody looks at, speaks to or reacts to the equipment

PRINT IT! The director weeps, and explains that he always saw it that way.

JOB 2 OF 6, from the export office:
"We can't afford subtitles. Please get them engaged without anybody saying
anything."
  - the captain is going to marry the heroine
  - nobody says a word

> jobs
  [x] job 1, from the director
  [ ] job 2, from the export office  (on your desk)
  [ ] job 3, from the butler's agent
  [ ] job 4, from Consolidated Broth Ltd
  [ ] job 5, from the head of the studio
  [ ] job 6, from the sound department

> quit
You switch off the lamp.

> cut
