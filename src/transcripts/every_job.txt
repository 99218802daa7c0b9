> job 6
JOB 6 OF 6, from the sound department:
"Thirty years that microphone has given this studio, and never a love scene of
its own. It retires on Friday. We've had a whip-round, and can pay for seven
beats."
  - the heroine loves the microphone, and no other
  - the captain loves the heroine, and no other
  - the heroine turns down the captain
  - the captain is jealous of the microphone
  - it runs for 7 beats or fewer

> order 3b 1a 3c 4a 5a 14b 2d
Your cut (7 beats): 3b 1a 3c 4a 5a 14b 2d

> screen
The lights come up. Mrs. Pym puts down her knitting.
"Now, let me see."
  1. There was a captain, a heroine and a microphone. [3b 1a 3c]
  2. The captain swears undying love to the heroine. [3b 1a]
  3. The captain proposes to the heroine. [3c 4a]
  4. The heroine longs for the microphone. [3c 4a]
  5. The heroine says no to the captain. [3c 5a]
  6. The captain is furious with the microphone. [14b 2d]
"So it's perfectly obvious."
  7. The heroine is in love with the microphone. Tall, dark, and such a good
     listener. [3c 4a]
  8. The captain is in love with the heroine. Well, who wouldn't be?
     [3b 1a 3c 4a]
  9. The heroine has turned the captain down. I could hardly look. [3c 4a 5a]
 10. The captain is jealous of the microphone. There'll be a duel.
     [3b 1a 3c 4a 14b 2d]

For the sound department:
  [x] the heroine loves the microphone, and no other
  [x] the captain loves the heroine, and no other
  [x] the heroine turns down the captain
  [x] the captain is jealous of the microphone
  [x] it runs for 7 beats or fewer

PRINT IT! The sound department stands, and applauds at a carefully monitored
level.

JOB 1 OF 6, from the director:
"I want my proposal, and I want it to be about two people. If the microphone
must be there, let nobody dignify it."
  - the heroine loves the captain, and no other
  - the captain loves the heroine, and no other
  - the captain proposes to the heroine
  - the captain is going to marry the heroine
  - the ring goes from captain to heroine, and nowhere else
  - nobody looks at, speaks to or reacts to the equipment

> job 5
JOB 5 OF 6, from the head of the studio:
"Romance is dead. I'm told it's all crime now. I want a theft, a motive, and
somewhere clever to hide the loot."
  - the ring goes from captain to heroine to butler to soup, and nowhere else
  - the butler steals the ring from the heroine
  - the butler is jealous of the captain

> order 3a-b 6a 10a 2b 8c 9b-c 11b
Your cut (9 beats): 3a-b 6a 10a 2b 8c 9b-c 11b

> screen
The lights come up. Mrs. Pym puts down her knitting.
"Now, let me see."
  1. There was a captain, a ring, a heroine, a butler, a rose and a soup.
     [3a 6a 10a 11b]
  2. The captain has the ring. [3a]
  3. The captain looks at the heroine. [3a 6a]
  4. The captain swears undying love to the heroine. [3b 6a]
  5. The ring passes from the captain to the heroine. [3a 6a]
  6. The butler has the rose. [10a]
  7. The butler longs for the heroine. [6a 10a]
  8. The butler is furious with the captain. [2b 8c]
  9. The ring passes from the heroine to the butler. [6a 9b]
 10. The butler feels guilty about the captain. [2b 9c]
 11. The butler drops the ring in the soup. [9b 11b]
"So it's perfectly obvious."
 12. The captain is in love with the heroine. Well, who wouldn't be? [3a-b 6a]
 13. The butler is in love with the heroine. All those years of handing her
     things. [6a 10a]
 14. The butler is jealous of the captain. There'll be a duel.
     [3a-b 6a 10a 2b 8c]
 15. The butler stole the ring from the heroine. It's always the quiet ones.
     [6a 9b-c]

For the head of the studio:
  [x] the ring goes from captain to heroine to butler to soup, and nowhere
      else
  [x] the butler steals the ring from the heroine
  [x] the butler is jealous of the captain

PRINT IT! It opens as "Malice at Merrow". Nobody guesses that the butler did
it.

JOB 1 OF 6, from the director:
"I want my proposal, and I want it to be about two people. If the microphone
must be there, let nobody dignify it."
  - the heroine loves the captain, and no other
  - the captain loves the heroine, and no other
  - the captain proposes to the heroine
  - the captain is going to marry the heroine
  - the ring goes from captain to heroine, and nowhere else
  - nobody looks at, speaks to or reacts to the equipment

> job 4
JOB 4 OF 6, from Consolidated Broth Ltd:
"As the picture's new owners, we feel that the love story lacks a worthy
object."
  - the heroine loves the soup, and no other
  - the captain loves the soup, and no other
  - the butler loves the soup, and no other

> order 3b 11a 4a 11b 10a
Your cut (5 beats): 3b 11a 4a 11b 10a

> screen
The lights come up. Mrs. Pym puts down her knitting.
"Now, let me see."
  1. There was a captain, a soup, a heroine, a ring, a butler and a rose.
     [3b 11a 4a 11b 10a]
  2. The captain swears undying love to the soup. [3b 11a]
  3. The heroine longs for the soup. [11a 4a]
  4. The soup has the ring in it. [11b]
  5. The butler has the rose. [10a]
  6. The butler longs for the soup. [11b 10a]
"So it's perfectly obvious."
  7. The heroine is in love with the soup. It can't last. It's already
     cooling. [11a 4a]
  8. The captain is in love with the soup. Men do like something warm that
     doesn't answer back. [3b 11a]
  9. The butler is in love with the soup. And he has to serve it to other
     people, poor man. [11b 10a]

For Consolidated Broth Ltd:
  [x] the heroine loves the soup, and no other
  [x] the captain loves the soup, and no other
  [x] the butler loves the soup, and no other

PRINT IT! Sales are up a third. You are paid in oxtail.

JOB 1 OF 6, from the director:
"I want my proposal, and I want it to be about two people. If the microphone
must be there, let nobody dignify it."
  - the heroine loves the captain, and no other
  - the captain loves the heroine, and no other
  - the captain proposes to the heroine
  - the captain is going to marry the heroine
  - the ring goes from captain to heroine, and nowhere else
  - nobody looks at, speaks to or reacts to the equipment

> job 3
JOB 3 OF 6, from the butler's agent:
"Kindly read clause 19. My client gets the girl."
  - the heroine loves the butler, and no other
  - the butler loves the heroine, and no other
  - the heroine turns down the captain
  - the rose goes from butler to heroine, and nowhere else

> order 3c 5a 10a 4a 6b
Your cut (5 beats): 3c 5a 10a 4a 6b

> screen
The lights come up. Mrs. Pym puts down her knitting.
"Now, let me see."
  1. There was a captain, a microphone, a heroine, a butler and a rose.
     [3c 5a 10a]
  2. The captain proposes to the heroine. [3c 5a]
  3. The heroine says no to the captain. [3c 5a]
  4. The butler has the rose. [10a]
  5. The butler longs for the heroine. [5a 10a]
  6. The heroine longs for the butler. [10a 4a]
  7. The rose passes from the butler to the heroine. [10a 6b]
  8. The heroine is delighted with the butler. [10a 6b]
"So it's perfectly obvious."
  9. The heroine is in love with the butler. One could do worse than a man who
     dusts. [10a 4a 6b]
 10. The butler is in love with the heroine. All those years of handing her
     things. [5a 10a 6b]
 11. The heroine has turned the captain down. I could hardly look. [3c 5a]

For the butler's agent:
  [x] the heroine loves the butler, and no other
  [x] the butler loves the heroine, and no other
  [x] the heroine turns down the captain
  [x] the rose goes from butler to heroine, and nowhere else

PRINT IT! The butler sends a signed photograph of himself as Lear.

JOB 1 OF 6, from the director:
"I want my proposal, and I want it to be about two people. If the microphone
must be there, let nobody dignify it."
  - the heroine loves the captain, and no other
  - the captain loves the heroine, and no other
  - the captain proposes to the heroine
  - the captain is going to marry the heroine
  - the ring goes from captain to heroine, and nowhere else
  - nobody looks at, speaks to or reacts to the equipment

> job 2
JOB 2 OF 6, from the export office:
"We can't afford subtitles. Please get them engaged without anybody saying
anything."
  - the captain is going to marry the heroine
  - nobody says a word

> order 1a 7b 3a 4a 6a
Your cut (5 beats): 1a 7b 3a 4a 6a

> screen
The lights come up. Mrs. Pym puts down her knitting.
"Now, let me see."
  1. There was a heroine, a captain and a ring. [1a 7b 3a]
  2. The captain longs for the heroine. [1a 7b]
  3. The captain has the ring. [3a]
  4. The captain looks at the heroine. [3a 4a]
  5. The heroine longs for the captain. [3a 4a]
  6. The ring passes from the captain to the heroine. [3a 6a]
"So it's perfectly obvious."
  7. The heroine is in love with the captain. It's the uniform. [3a 4a]
  8. The captain is in love with the heroine. Well, who wouldn't be?
     [1a 7b 3a 4a]
  9. The captain is going to marry the heroine. I shall need a hat.
     [1a 7b 3a 4a 6a]

For the export office:
  [x] the captain is going to marry the heroine
  [x] nobody says a word

PRINT IT! It's sold to eleven countries. One of them gives the screenplay a
prize.

JOB 1 OF 6, from the director:
"I want my proposal, and I want it to be about two people. If the microphone
must be there, let nobody dignify it."
  - the heroine loves the captain, and no other
  - the captain loves the heroine, and no other
  - the captain proposes to the heroine
  - the captain is going to marry the heroine
  - the ring goes from captain to heroine, and nowhere else
  - nobody looks at, speaks to or reacts to the equipment

> order 3a-b 1a 3c 2b 4a-b 6a
Your cut (8 beats): 3a-b 1a 3c 2b 4a-b 6a

> screen
The lights come up. Mrs. Pym puts down her knitting.
"Now, let me see."
  1. There was a captain, a ring, a heroine and a microphone. [3a 1a 3c]
  2. The captain has the ring. [3a]
  3. The captain looks at the heroine. [3a 1a]
  4. The captain swears undying love to the heroine. [3b 1a]
  5. The captain proposes to the heroine. [3c 4a]
  6. The heroine longs for the captain. [2b 4a]
  7. The heroine says yes to the captain. [3c 4b]
  8. The ring passes from the captain to the heroine. [3a 6a]
"So it's perfectly obvious."
  9. The heroine is in love with the captain. It's the uniform. [3c 2b 4a-b]
 10. The captain is in love with the heroine. Well, who wouldn't be?
     [3a-b 1a 3c 4a]
 11. The captain is going to marry the heroine. I shall need a hat. [3c 4a-b]

For the director:
  [x] the heroine loves the captain, and no other
  [x] the captain loves the heroine, and no other
  [x] the captain proposes to the heroine
  [x] the captain is going to marry the heroine
  [x] the ring goes from captain to heroine, and nowhere else
  [x] nobody looks at, speaks to or reacts to the equipment

PRINT IT! The director weeps, and explains that he always saw it that way.

THE END. That's 6 pictures out of one ruined evening, and the cast gets the
notices for all of them. Mrs. Pym rolls up her knitting. "Such range, that
girl," she says. "And you'd swear it was the same face every time."

The bench is yours for as long as you like.

> jobs
  [x] job 1, from the director  (on your desk)
  [x] job 2, from the export office
  [x] job 3, from the butler's agent
  [x] job 4, from Consolidated Broth Ltd
  [x] job 5, from the head of the studio
  [x] job 6, from the sound department

