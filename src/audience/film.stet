// What a piece of film can show. The editor and the viewer share these terms, and nothing else.
pub module

pub table Thing | is_alive: Bool | is_equipment: Bool {
  heroine       | true           | false
  captain       | true           | false
  butler        | true           | false
  spaniel       | true           | false
  soup          | false          | false
  ring          | false          | false
  rose          | false          | false
  microphone    | false          | true
  clapperboard  | false          | true
}

// The things that can be held, and so can change hands.
pub table Prop | thing: Thing {
  ring         | :ring
  rose         | :rose
}

pub type Feeling = longing | joy | sorrow | guilt | boredom | disgust | anger
pub type Reply = yes | no

pub table Line | is_question: Bool {
  love_you     | false
  marry_me     | true
  carry_me     | true
  more_soup    | true
}

pub type Action = look | say(Line) | feel(Feeling) | answer(Reply)

// The smallest piece of film that can be cut. `action` and `prop` are the subject's.
pub data Beat {
  subject: Thing,
  action: Action? = none,
  prop: Prop? = none,
  has_microphone: Bool = false,
}

// What catches the eye. Nobody can compete with a dangling microphone.
pub fn Beat.focus(self) -> Thing {
  if @has_microphone { :microphone } else { @subject }
}

pub fn Beat.shows(self, thing: Thing) -> Bool {
  thing == @subject or thing == @focus() or (@prop is some(prop) and prop.thing == thing)
}

test "a microphone steals the eye, but hides nothing" {
  beat = Beat { subject: :captain, prop: :ring, has_microphone: true }
  expect beat.focus() == :microphone
  expect Thing.all.filter(thing => beat.shows(thing)) == [:captain, :ring, :microphone]
}
