# Notes

## Rules that must always hold
1. The viewer knows nothing from footage that I cut, so her reasons for a no come only from my cut.
   Her reply about a thing that isn't in my cut never shows whether that thing is in the bin, apart
   from the limit that README.md gives.
2. Each belief that she reports points to the shots that caused it. Asked about footage, she gives a
   belief just when its brackets cite that footage.
3. She notices a prop changing hands only when both positions are in my edit.
4. She takes people to look at whatever comes next, and to react to whatever came before.
5. An edit changes only the footage that I named, and one that's refused changes nothing. `move`
   never changes which beats are in my cut.
6. Every job that the game sets me can be done with the footage in the bin.
7. No move of the ring is both a theft and the grounds of an engagement.
8. To a plain question, she says Yes just when her retelling of the same cut bears it out, and No
   just when it doesn't. Asked what several are holding, she gives just the beliefs that she'd give
   for each alone.
9. The counts that she lists against a love add up to her sum, and it's under 3.
10. Asking changes neither my cut nor the numbers of her beliefs.

## What she believes
- The captain looks at, speaks to and reacts to a microphone in another beat as anyone would, even
  when it hangs over his own head.
- She sees love where the signs from one party to another add up to 3, so one may love several.
  Longing or a declaration counts 3. Joy, a proposal, a yes to one, or giving the rose counts 2. A
  look, sorrow or asking to be carried counts 1. Boredom takes away 2, and disgust, anger or a no to
  a proposal takes away 3.
- Only the last answer to a proposal makes an engagement or a refusal, and only from the one that it
  was put to. Anyone else who answers has butted in. Every answer to a proposal is a sign for or
  against love.
- Two who love each other are engaged without words if the ring's last move is between them, unless
  that move is a theft, the taker's last answer to the giver's proposal was no, or the giver has
  answered the taker's.
- Anger at someone who loves, or is loved by, one's own beloved is jealousy.
- Whoever is seen to come by the ring, and looks guilty then or later, has stolen it. What the guilt
  reacts to makes no difference, so a theft doesn't cite that shot.
- The ring on its velvet is in nobody's hands, so it's neither end of a handover.

## Reading a question
- Asked about things that she hasn't seen, she names the first, by the word in the question.
- A pronoun counts as a name, except for "her" straight before another name, as in "her ring".
- She answers for everyone that a question lists. "Are A and B in love?" and "are A and B engaged?"
  mean with each other.
- She takes a line for two questions if any word but a lone "why" or "why not" follows its first
  "?", as in `why? 3c`. No other mark ends a question, not even a full-width one.
- She turns a question away if "who", "whom", "what" or "which" comes anywhere before "not", "never"
  or a word that ends in "n't". She skips any other denial, as in "doesn't she love him?"
- A second question is what she objects to first, then a "not", then something that she never saw.
  Those come before any Yes or No, and a bare `why` repeats them.
- Her two retorts come even where the line has no name or key word, as in "who didn't come?" or
  "hello? anyone?"
- `why 3c` counts as a question, so a bare `why` repeats it.

## Plain questions
- An engagement counts whichever of the two began it, and a feeling at any moment of the cut. A prop
  is with whoever she last saw holding it, even the soup, and the belief that says so is its last
  handover, or else her first sight of it being held.
- A no about love is followed by A's loves, one about a prop by the belief that says who has it now,
  and any other by nothing.
- "Who" and "what" get the beliefs that a yes would give, for everyone or for both props, or else
  "Nobody, dear." or "Nothing, dear." A `why` explains those beliefs, or repeats the remark.
- Asked what several are holding, she gives each belief once, in the retelling's order. Commas may
  stand for all but one "and" or "or".
- With "why" before the question, after its question mark or as a follow-up, she leaves out the Yes
  or No. She explains a yes belief by belief. For a no, she lists these beliefs as the retelling
  prints and orders them, and always says the closing words:
  1. Love: each sign for or against it from A to B, each with its count. "That makes 2, and love
     takes 3."
  2. Jealousy: A's anger at B, and A's loves. "It takes a glare at a rival."
  3. An engagement: proposals by either, to anyone or to thin air. Also, between the two, either
     way: answers to proposals, every conclusion, and the ring's last move, but no earlier one. "It
     takes a proposal and a yes, or a ring between two people in love."
  4. A theft: each move of the ring to A, and A's guilty feelings. "It takes a change of hands, and
     then a guilty face."
  5. A feeling: all of A's feelings, without love or jealousy. "That's all I saw in that face."
  6. A prop: her first sight of it being held, and every handover. "I go by where I saw it last."

## Editing and jobs
- `move` is refused as `drop` would be if none of the named beats are in the cut, even if there's
  also nothing to splice next to.
- Dots stand for a hyphen only if they touch the name on both sides, so `3a.. 3c` is two beats, and
  so is `3a.3c`. A name that's refused is quoted with its hyphen.
- A job that wants two people to marry takes their engagement whichever of them began it.
- The prompt, which is the only part-line, appears only when the input is a terminal.
