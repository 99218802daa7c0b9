# Saving the Love Scene

A terminal game. The only good take of the proposal has a microphone dangling in it, and you're the
editor. Order and trim fourteen flawed shots, then question Mrs. Pym, a test viewer who has inferred
a story from nothing except your cut. The studio has six different pictures that it wants made from
the same footage.

    stet build && tmp/main

It reads a line at a time. `bin` lists the footage, `add`, `move`, `drop`, `trim` and `order` edit
it, `screen` runs the cut for her, and `help` has the rest. Anything else is taken as a question.

    > order 3c 4a
    Your cut (2 beats): 3c 4a

    > who does the heroine love?
      4. The heroine is in love with the microphone. Tall, dark, and such a good
         listener. [3c 4a]

    > why 3
      3. The heroine longs for the microphone. [3c 4a]
       - People react to whatever came before.
           3c  A microphone sinks in. "Will you marry me?"       speaks ->
           4a  The heroine's eyes swim with longing.             <- longing

    > who has the ring?
    "What ring? I saw no ring."

## What's proved
For every cut:
- Each of her beliefs rests on at least one beat, and every beat that it rests on is in the cut and
  shows what she took it to show.
- When she reports a look or a line, it's aimed at the next thing on the screen other than that
  person. A feeling is about the last such thing, and an answer is to the last question from someone
  else.
- She reports a prop changing hands only if the cut shows it with one holder, and next with the other.
- A conclusion about two parties, such as love or theft, rests on something that she saw link them.
- No beat is in the cut twice. A splice, a drop or a trim leaves the other footage in its order, and
  one that's refused changes nothing.

## What's only tested
- That she misses nothing, and which conclusions she draws from what she saw.
- Her wording, the shot names printed beside it, and how she understands a question.
- Reading commands, where a splice lands, and undo.
- That each job can be done, and that the game can be played to its end.

Indexes and arithmetic that the compiler doesn't prove safe are checked at run time.

## The code
`footage`, `strip` and `notation` are the editor's side. `audience/` is the viewer's. It's given only
the beats on the screen, and the compiler refuses it any import from the editor's side, which is why
its tests are outside it. `audience/evidence` states what her beliefs are proved against.
`screening` joins the two sides, and `session` turns each line into a reply.
