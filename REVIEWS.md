# Reviews

## 2027-01-07, at 564bfb3
Three bugs, all in questions that she answers by their topic. None loses work.

### Bugs, worst first
1. **Asked what two people are holding, she answers for neither, and denies handovers that she saw.**
   - Input, on the opening cut: `what are the captain and the heroine holding?`
   - Right answer: their beliefs about props, with at least 10, "The ring passes from the butler to
     the heroine", which "what is the heroine holding?" gets. NOTES.md says "She answers for
     everyone that a question lists", and her retelling has the ring change hands twice (9 and 10).
   - She said: `"I never saw it change hands."` and nothing else. `why` repeats it.
   - Likewise after `order 3a 10a`, where the captain has the ring and the butler the rose: "what
     are the captain and the butler holding?" and "what is the captain or the butler holding?" get
     only that remark.

2. **She takes some questions the wrong way round, and gives someone else's feeling as the answer.**
   - Input: `order 11a 4c 13b`, then `what disgusted the heroine?`
   - Right answer: "2. The heroine is revolted by the soup", which "what is the heroine disgusted
     by?" gets.
   - She said only: `3. The captain is revolted by the heroine. [4c 13b]`
   - Input: `order 1a 7b 4a`, then `who was the woman he loved?`
   - Right answer: "The captain is in love with the heroine", since the question is about his love.
   - She said only: `4. The heroine is in love with the captain. It's the uniform. [7b 4a]`
   - Where nobody feels it the other way, she says "I didn't see that" of what she did see, and then
     lists it. Try "who was the woman he loved?" on the opening cut, or "what bored the heroine?"
     after `order 11a 1c`.

3. **She denies a rivalry that she believes in.**
   - Input: `order 3c 1a 7b 14b 4a 3d 2d`, then `is the microphone his rival?` or `is the microphone
     a rival of the captain?`
   - Right answer: "8. The captain is jealous of the microphone". "Rival" is her own word for the
     one that he's jealous of ("It takes a glare at a rival").
   - She said: `"I saw nothing of the kind."` To "who is the rival of the captain?" she says "I
     didn't see that", and then gives belief 8.

### For the owner to decide
These look deliberate, or README.md or NOTES.md names them, but each could mislead a player. They're
on the opening cut unless another is given.
- **A mistyped name sounds like useless footage.** "what about 3e?" gets "I made nothing of it,
  dear.", which is also how she says that a beat can go. This is the open question in NOTES.md.
- **Two names of footage get the whole retelling.** "what did you see in 3c and 4a?" lists all 13
  beliefs with no warning, though five cite neither beat. The ticket leaves such lines as they were.
- **Some denials are skipped, so she answers the opposite question.** "who doesnt she love?" gets the
  one that she does love. So do "no longer", "cannot", and "doesn‘t" with an opening quote mark.
- **Dots with a space lose the middle of a run.** After `order 3`, `trim 3a .. 3c` throws 3b away,
  and `drop 3a ... 3c` leaves it in. The new cut is printed, and `undo` works.
- **An unknown word is denied or ignored.** "is she in love with the man?" gets "What man? I saw no
  man." After `order 3b 1a 8a 4a`, "does my vicar love the butler?" gets the heroine's love for him,
  while "does my dog love the butler?" gets "What dog?"
- **A theft is given whoever or whatever is asked about.** After `order 3a 6a 9b-c 12a`, "what did
  the spaniel steal?" and "who stole the rose?" both get "The butler stole the ring from the
  heroine", with no "I didn't see that".
- **Two names with no topic get only the beliefs that have both.** "what happened to the butler and
  the microphone?" gets just the cast list.

### What I tried, with nothing wrong
All on the built program.
- The 13 examples and the 6 cases of the ticket, which match exactly.
- 20,000 random edits and undos, with every spelling of a run, against a model of my own.
- Every shot, beat and run of 150 random cuts, with and without `why`, against her printed brackets.
- 150,000 random lines of her own words, a megabyte of random bytes, CR LF, a byte-order mark, no
  last newline, and the game's own output piped back in. Nothing panicked.
- Lines of about 5 MB on the longest cut. The slowest took 1.5 s.

### What's called proved
In a scratch copy, each of these slips left all 85 claims proved, and each failed the tests:
- printing "Yes" where she has decided on "No, dear."
- a different remark for a thing that was cut than for one that was never filmed (rule 7)
- putting every splice first, whatever spot was typed
- explaining belief 1, whatever number follows `why`

## 2027-01-07, second review, at d7e1b41
Three more bugs, again in questions that she answers by their topic. None loses work. The code
hasn't changed since the review above, so its bugs are still open.

### Bugs, worst first
1. **She denies a declaration of love that's in her own retelling.**
   - Input: `order 3b 1a 2d`, then `did he say he loved her?`, `did he declare his love?` or, in her
     own words, `who swears undying love to the heroine?`
   - Right answer: "2. The captain swears undying love to the heroine. [3b 1a]", which "what did he
     say?" gets. His scowl cancels the love, but she still heard him say it.
   - She said: `"I saw nothing of the kind."` `why` repeats it.
   - Where the love does take, as on the opening cut, she gives that and leaves out the declaration.

2. **Asked about "his" feelings, she gives the heroine's.**
   - Input: `order 3c 4a`, then `what are his feelings?` or `who is his love?`
   - Right answer: `"I saw nothing of the kind."`, which "what are the captain's feelings?" gets.
     NOTES.md says that a pronoun counts as a name and that "he" is the captain, and "what are her
     feelings?" does get just the heroine's.
   - She said, with no remark: `4. The heroine is in love with the microphone.` To the first
     question she also gave the heroine's longing.
   - After `order 8a 4a`, which has no captain, "what are his feelings?" gets the heroine's love for
     the butler, while "how does he feel?" gets "Whom do you mean by 'he', dear?"

3. **She says that she didn't see the proposal, and then gives it.**
   - Input, on the opening cut: `who did he ask to marry him?`
   - Right answer: beliefs 6 and 13 with no remark, which "who does he propose to?" gets.
   - She said: `"I didn't see that, but I'll tell you what I did see."`, and then `6. The captain
     proposes to the heroine.` and 13.
   - Likewise "who did he ask to carry him?" after `order 2c 4b`, and "did she accept the soup?"
     after `order 11a 8b 4b`.

### For the owner to decide
These are on the opening cut unless another is given.
- **`move` puts trimmed footage back.** After `order 3a-b 4a`, `move 3 first` adds 3c and 3d, and
  the heroine's love goes from the captain to the microphone. `help` says that `move` is the same as
  `add`, but `drop 3` and "what about 3?" take 3 for the part that's in the cut. `undo` works.
- **`cut 3` drops shot 3,** and so does `cut 3?`. `help` gives `cut` only as "list your cut",
  straight after `bin 3 4`, which lists. The new cut is printed, and `undo` works.
- **A long cut can't be pasted back.** The list after "Your cut" is the only way to keep work, and
  it wraps, at about 15 separate beats. Pasted after `order`, its first line becomes the whole cut,
  and the next gets "I don't follow".
- **An "or" makes her forget whom I asked about.** "who loves the captain or the butler?" gets the
  loves for the microphone and the heroine, and "does the captain love the butler or not?" gets his
  love for the heroine. Neither has the "I didn't see that" which "and" gets.
- **A question about "the proposal" never gets the yes or the no.** "what did she say to the
  proposal?" gets just "The heroine answered the captain's proposal, but it was put to another",
  after both `order 3c 11a 4b` and `order 3c 11a 5a`. `why` does show which it was.
- **A polite opening changes the topic.** "I'd like to know who has the ring" gets "I didn't see
  that" and everyone's feelings. "who would you say has the ring?" gets that and everyone's lines.
- **She can recall a spaniel that she then denies.** After `order 13b 1a`, "what about 13b?" prints
  "He treads where the spaniel has been", and "did you see the spaniel?" gets "What spaniel?" The
  ticket asks for the lines as `cut` prints them, but README.md says that her words name only what
  she has seen.

### What I tried, with nothing wrong
All on the built program.
- 3,000 cuts, most of them near a job's solution, against a model of my own: every conclusion, every
  job's marks, and 67,000 plain questions, with their Yes or No and the sums against a love.
- The six jobs out of order to THE END, with a finished job screened again, and an empty cut.
- Dropping each of 215 beats that she "made nothing of". Her beliefs and their numbers never
  changed.
- 25,000 of her own sentences put back to her as questions. Only the declaration (bug 1) was denied.
- A real terminal, with arrow keys and Ctrl-D, and with the output piped. Also a closed input, a
  folder as input and a full disk, each of which gets a message.
