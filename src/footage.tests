// The editor goes by a beat's description, and the viewer by the Beat beside it. These tests read
// each description as a player would, so a beat with new wording may need a word added here.

fn words_in(text: Str) -> List<Text> {
  text.lower_ascii().split_in(ascii_set(" .,'?!\"")).map(word => "{word}")
}

table action_called(word: Str) -> Action? {
  "lifts" or "kneels" or "turns" or "peers" or "stares" => :look
  "longing" or "desire" or "smolders" => :feel(:longing)
  "beams" or "wags"                   => :feel(:joy)
  "weeps" or "crumples"               => :feel(:sorrow)
  "guiltily" or "ashamed"             => :feel(:guilt)
  "yawns"                             => :feel(:boredom)
  "curls" or "gags"                   => :feel(:disgust)
  "scowls" or "murderous" or "glares" => :feel(:anger)
  else                                => none
}

table speech_with(word: Str) -> Action? {
  "loved" => :say(:love_you)
  "marry" => :say(:marry_me)
  "carry" => :say(:carry_me)
  "soup"  => :say(:more_soup)
  "yes"   => :answer(:yes)
  "no"    => :answer(:no)
  else    => none
}

table called_by(pronoun: Str) -> List<Thing> {
  "she" or "her" => [:heroine]
  "he" or "his"  => [:captain, :butler]
  "it"           => [:spaniel, :soup]
  else           => []
}

// The words outside quotation marks, and those inside them.
fn narration_and_speech(description: Str) -> (List<Text>, List<Text>) {
  var narration = List<Text>(), speech = List<Text>()
  for at, part in description.split('"').list() {
    if at % 2 == 0 { narration += words_in(part) } else { speech += words_in(part) }
  }

  (narration, speech)
}

test "a beat has a prop or the microphone in it just when its description does" {
  logged = entries[each(0..entries.size)]
  words = words_in(logged.description)
  expect logged.beat.shows(:ring) == words.has("ring")
  expect logged.beat.shows(:rose) == (words.has("rose") or words.has("thorn"))
  expect logged.beat.shows(:microphone) == words.has("microphone")
}

test "a beat's action is the one that its description gives" {
  logged = entries[each(0..entries.size)]
  (narration, speech) = narration_and_speech(logged.description)
  described =
    speech.filter_map(word => speech_with(word)) + narration.filter_map(word => action_called(word))
  expect logged.beat.action == described.first()
  expect described.all(action => action == logged.beat.action)
}

test "a beat's subject is whoever its description is about" {
  id = each(0..entries.size)
  (narration, speech) = narration_and_speech(entries[id].description)
  subject = entries[id].beat.subject
  carries_on =
    id > 0 and entries[id - 1].shot == entries[id].shot and entries[id - 1].beat.subject == subject

  // Props and the microphone are the subject only when there's nobody else in the picture.
  lead = narration.first_where(
    word => not called_by(word).is_empty()
      or (Thing.from_name(word) is some(thing) and thing is not :ring | :rose | :microphone)
  )
  if lead is some(word) {
    expect word == subject.name or (called_by(word).has(subject) and carries_on)
  } else if speech.is_empty() {
    expect narration.has(subject.name)
  } else {
    expect carries_on
  }
}
