// What she has chosen to say, before `voice` puts it into words.
pub module

import ./question { Flaw }

// What she says first, if anything, and then the positions of the beliefs that she gives. Only her
// reasons for a no have a closing.
pub data Answer { remark: Remark?, beliefs: List<Size>, closing: Closing? = none }

pub type Remark =
  // To a plain question.
  | yes
  | no
  | nobody
  | nothing
  // To a question on a topic.
  | no_handover
  | nothing_of_the_kind
  | something_else
  // To a question about footage.
  | made_nothing
  // To a line that she won't or can't answer.
  | retort(Flaw)
  | never_saw(word: Text)
  | which_belief
  | not_followed
  // Around her retelling.
  | empty_screen
  | before_events
  | before_conclusions
  | no_conclusions

// Against a love, she ends with the sum of the signs that she has listed. Against anything else,
// she ends with her rule for it.
pub type Closing = sum(Int) | jealousy | engagement | theft | feeling | prop
