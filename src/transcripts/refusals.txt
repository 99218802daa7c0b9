> undo
There's nothing to undo.

> add
Which footage? Name a shot (3), a beat (3b) or a run of beats (3a-c).

> add 2 after
Which footage? Name a shot (3), a beat (3b) or a run of beats (3a-c).

> add 2 first 3
There's no footage called "first". Names look like 3, 3b or 3a-c: see bin.

> order 1 1b
There's only one print of 1b.

> add 2 before 7
To splice before or after something, name other footage that's in your cut.

> add 3 after 3c
To splice before or after something, name other footage that's in your cut.

> move 3 before 3a
To splice before or after something, name other footage that's in your cut.

> move 7 before 3a
That footage isn't in your cut.

> drop 7
That footage isn't in your cut.

> trim 3c-d
Not all of that is in your cut. A trim only shortens: use add to put beats
back.

> job 7
The jobs run from 1 to 6.

> why 99
"Why what, dear?" Give the number of one of her beliefs, from 1 to 13.

> cut 3c
Your cut (8 beats): 1a 3a-b 1b 4a-b 9b 6a

> trim 4b
Your cut (7 beats): 1a 3a-b 1b 4b 9b 6a

> clear
Your cut is empty.

> screen
The lights come up. Mrs. Pym puts down her knitting.
"Has it started, dear?"

For the director:
  [ ] the heroine loves the captain, and no other
  [ ] the captain loves the heroine, and no other
  [ ] the captain proposes to the heroine
  [ ] the captain is going to marry the heroine
  [ ] the ring goes from captain to heroine, and nowhere else
  [x] nobody looks at, speaks to or reacts to the equipment

> why 1
"Has it started, dear?"

> undo
Your cut (7 beats): 1a 3a-b 1b 4b 9b 6a

