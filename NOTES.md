# Notes

## Open questions
None.

## Rules that must always hold
1. The viewer knows nothing from footage that I cut.
2. Each belief that she reports points to the shots that caused it.
3. She notices a prop changing hands only when both positions are in my edit.
4. She takes people to look at whatever comes next, and to react to whatever came before.
5. An edit changes only the footage that I named, and one that's refused changes nothing.
6. Every job that the game sets me can be done with the footage in the bin.
7. Her reply about a thing that isn't in my cut never shows whether that thing is in the bin, apart
   from the limit that README.md gives.
8. No move of the ring is both a theft and the grounds of an engagement.
9. To a plain question, she says Yes just when her retelling of the same cut bears it out, and No
   just when it doesn't.
10. The counts that she lists against a love add up to her sum, and it's under 3.
11. Her reasons for a no come only from my cut.
12. Asked about footage, she gives a belief just when its brackets cite that footage.
13. Asking changes neither my cut nor the numbers of her beliefs.
14. `move` never changes which beats are in my cut.
15. Asked what several are holding, she gives just the beliefs that she'd give for each alone.

## Other rules
- A microphone in the picture is what people look at, speak to and react to, whoever else is in it.
  That goes for the captain too, when it hangs over his own head.
- She knows the cast by their roles. In a question, "she" is the heroine and "he" is the captain.
- Asked about things that she hasn't seen, she names the first, by the word in the question.
- A pronoun counts as a name, except for "her" straight before another name, as in "her ring".
- "His" names the captain, unless one of her names comes earlier in the question or straight after
  it. It never hides an unknown word, so "is the vicar his rival?" gets "What vicar?"
- She answers for everyone that a question lists. "Are A and B in love?" and "are A and B engaged?"
  mean with each other.
- "What disgusted A?" and "who disgusted A?" get just what "what is A disgusted by?" gets, which is
  all of A's feelings. Likewise for "revolted", "bored" and "delighted". A is a single name, and the
  line has no other word but a "why" at either end.
- Where two names, with at most "the" between them, come straight before "loved", the second does
  the loving. The first doesn't narrow it, so "who was the woman he loved?" gets all of his loves.
- A question about love that has any form of "say", "declare" or "swear" gets the declarations as
  well as the loves, from and to those that it asks about, in the retelling's order. "Declaration"
  counts as a form, and in such a question none of them draws "What declaration?" or the like.
- She takes one question to a line, and turns the line away if any word but a lone "why" or "why
  not" follows its first "?". No other mark ends a question, not even a full-width one.
- After any question, `why not` means `why` and draws no retort, alone or after the question mark.
- She turns a question away if "who", "whom", "what" or "which" comes anywhere before "not", "never"
  or a word that ends in "n't". She skips any other denial, as in "doesn't she love him?"
- A second question is what she objects to first, then a "not", then something that she never saw.
  Those come before any Yes or No, and a bare `why` repeats them.
- Her two retorts come even where the line has no name or key word, as in "who didn't come?" or
  "hello? anyone?"
- She sees love where the signs from one party to another add up to 3, so one may love several.
  Longing or a declaration counts 3. Joy, a proposal, a yes to one, or giving the rose counts 2. A
  look, sorrow or asking to be carried counts 1. Boredom takes away 2, and disgust, anger or a no to
  a proposal takes away 3.
- Only the last answer to a proposal makes an engagement or a refusal, and only from the one that it
  was put to. Anyone else who answers has butted in. Every answer to a proposal is a sign for or
  against love.
- Two who love each other are engaged without words if the ring's last move is between them, unless
  that move is a theft, the taker's last answer to the giver's proposal was no, or the giver has
  answered the taker's.
- Anger at someone who loves, or is loved by, one's own beloved is jealousy.
- Whoever is seen to come by the ring, and looks guilty then or later, has stolen it. What the guilt
  reacts to makes no difference, so a theft doesn't cite that shot.
- The ring on its velvet is in nobody's hands, so it's neither end of a handover.
- She forgets earlier screenings.
- There's one print of each beat, so adding one that's already in the cut moves it.
- `move` does what `add` would with just those of the named beats that are in the cut. If there are
  none, it's refused as `drop` would be, even if there's also nothing to splice next to.
- A question is about the cut as it stands, screened or not. Belief numbers last until the next edit.
- A job that wants two people to marry takes their engagement whichever of them began it.
- A job is marked only by `screen`. Jobs may be done in any order, and the cut carries over.
- Dots stand for a hyphen only if they touch the name on both sides, so `3a.. 3c` is two beats, and
  so is `3a.3c`. A name that's refused is quoted with its hyphen.
- Nothing is saved. The list after "Your cut" can be typed back after `order`.
- The prompt, which is the only part-line, appears only when the input is a terminal.

## Plain questions
A line has to be exactly one of the forms in README.md. She answers any other by its topic, with no
yes or no, and that includes "who's sad?", "were A and B engaged?", "does she not love him?" and
"does he have ring?" "The flower" will do for "the rose", as it does everywhere.

- A yes gives just the beliefs that say so. An engagement counts whichever of the two began it, and
  a feeling at any moment of the cut. A prop is with whoever she last saw holding it, even the soup,
  and the belief that says so is its last handover, or else her first sight of it being held.
- A no about love is followed by A's loves, one about a prop by the belief that says who has it now,
  and any other by nothing.
- "Who" and "what" get the beliefs that a yes would give, for everyone or for both props, or else
  "Nobody, dear." or "Nothing, dear." A `why` explains those beliefs, or repeats the remark.
- Asked what several are holding, she gives each belief once, in the retelling's order. "And" and
  "or" mean the same there, as do "is" and "are". Commas may stand for all but one "and" or "or".
- With "why" before the question, after its question mark or as a follow-up, she leaves out the Yes
  or No. She explains a yes belief by belief. For a no, she lists these beliefs as the retelling
  prints and orders them, and always says the closing words:
  1. Love: each sign for or against it from A to B, each with its count. "That makes 2, and love
     takes 3."
  2. Jealousy: A's anger at B, and A's loves. "It takes a glare at a rival."
  3. An engagement: proposals by either, to anyone or to thin air. Also, between the two, either
     way: answers to proposals, every conclusion, and the ring's last move, but no earlier one. "It
     takes a proposal and a yes, or a ring between two people in love." She says that whether or not
     she has seen a ring.
  4. A theft: each move of the ring to A, and A's guilty feelings. "It takes a change of hands, and
     then a guilty face."
  5. A feeling: all of A's feelings, without love or jealousy. "That's all I saw in that face."
  6. A prop: her first sight of it being held, and every handover. "I go by where I saw it last."

## Questions about footage
A line has to be exactly one of the forms in README.md. Any other gets the reply that it would if
there were no such forms, and that includes "what about 3c and 4a?", "what about 3c-a?", "what about
3c why", "why what about 3c?" and "why shot 3".

- A name counts if it's spelled like footage: a number, alone or with a letter or a forward run of
  letters. It stands for whichever of those beats are in the cut, so `3a-z` is all she saw of shot 3.
- She recalls those beats in the order of the cut. Then she gives each belief that cites any of
  them, once and in the retelling's order, or else says "I made nothing of it, dear."
- Of footage that's cut or was never filmed, such as 15 or 3e, she recalls nothing and makes only
  that remark (rules 1 and 7). So a mistyped name isn't pointed out as it is by a command.
- With `why` or `why not`, she recalls nothing, and explains those beliefs or repeats the remark.
- `why 3c` counts as a question, so a bare `why` repeats it, and `why? 3c` is two questions.
