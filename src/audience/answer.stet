// What she has chosen to answer, before it's printed.
pub module

// What she says first, if anything, and then the positions of the beliefs that she gives. Only her
// reasons for a no have a closing.
pub data Answer { remark: Text?, beliefs: List<Size>, closing: Closing? = none }

// She ends with the sum of the signs of love that she has listed, or else with set words.
pub type Closing = sum(Int) | words(Text)
