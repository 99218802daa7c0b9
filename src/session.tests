import ./audience/film { Thing }
import ./footage { BeatId }
import ./helpers { phrase, reply, solutions, strip_of }

test "each edit reports the new cut" {
  expect reply(["order 1b, 3 4A"]) == "Your cut (6 beats): 1b 3a-d 4a"
  expect reply(["order 3", "add 4a", "add 1b first", "trim 3c"]) == "Your cut (3 beats): 1b 3c 4a"
  expect reply(["order 1", "move 1c before 1b", "drop 1a"]) == "Your cut (2 beats): 1c 1b"
  expect reply(["order 1", "move 1a after 1b", "move 1b last"]) == "Your cut (3 beats): 1a 1c 1b"
  expect reply(["clear", "cut"]) == "Your cut is empty."
}

test "a move leaves trimmed footage out, and an add puts it back" {
  moves: List<Str> = ["order 3a-b 4a", "move 3 last", "move 3b-d before 4", "move 4 7 3 first"]
  expect reply(["order 3a-b 4a", "move 3 first"]) == "That leaves the cut as it was."
  expect reply(moves[..2]) == "Your cut (3 beats): 4a 3a-b"
  expect reply(moves[..3]) == "Your cut (3 beats): 3b 4a 3a"
  expect reply(moves) == "Your cut (3 beats): 4a 3a-b"
  expect reply(moves + ["undo"]) == "Your cut (3 beats): 3b 4a 3a"
  expect reply(["order 3a-b 4a", "add 3 first"]) == "Your cut (5 beats): 3a-d 4a"
}

test "a move is refused for its footage before it's refused for its spot" {
  (line, reason) = each(
    ("move 7 first", "That footage isn't in your cut."),
    ("move 3c after 5a", "That footage isn't in your cut."),
    ("move 3e first", `There's no footage called "3e". Names look like 3, 3b or 3a-c: see bin.`),
    (
      "move 4a after 5a",
      "To splice before or after something, name other footage that's in your cut.",
    ),
  )
  expect reply(["order 3a-b 4a", line]) == reason
}

test "a move does what an add would, with just the named beats that are in the cut" (
  kept: BeatId,
  rest: List<BeatId>,
  picked: BeatId,
  more: List<BeatId>,
  anchor: BeatId,
) {
  (cut, piece) = (strip_of([kept] + rest).ids, strip_of([picked] + more).ids)
  present = piece.filter(id => cut.has(id))
  order = "order {notation.format(cut)}"
  shot = footage.entries[anchor].shot
  for spot in ["", "first", "last", "before {shot}", "after {shot}"] {
    due = if present.is_empty() {
      "drop {notation.format(piece)}"
    } else {
      "add {notation.format(present)} {spot}"
    }

    expect reply([order, "move {notation.format(piece)} {spot}"]) == reply([order, due])
  }
}

test "cut and bin take footage too" {
  expect reply(["order 3", "cut 3c"]) == "Your cut (3 beats): 3a-b 3d"
  expect reply(["bin 2a 14a"])
    == "2a A clapperboard snaps shut. 14a The ring glitters on black velvet."
}

test "dots, an ellipsis or an en dash make a run of beats" {
  run = each("3a..3c", "3a...c", "3a…3c", "3a–c")
  expect reply(["trim {run}"]) == "That leaves the cut as it was."
  expect reply(["drop {run}"]) == "Your cut (6 beats): 1a-b 4a-b 9b 6a"
  expect reply(["order 1..3"]).starts_with("There's no footage called \"1-3\".")
}

type Ending = shot | beat | letter | run

// One end of a name of footage. Not every pair of them makes a good name.
fn spelled(id: BeatId, ending: Ending) -> Text {
  entry = footage.entries[id]
  match ending {
    :shot => "{entry.shot}"
    :beat => entry.label()
    :letter => "{entry.letter}"
    :run => "{entry.shot}a-{entry.letter}"
  }
}

test "in a name of footage, whatever stands for a hyphen means just that" (
  id: BeatId,
  start: Ending,
  end: Ending,
  more_dots: u8,
) {
  // The next beat is usually in the same shot, so that many of these are runs.
  (from, to) = (spelled(id, start), spelled((id + 1) % footage.entries.size, end))
  for form in "order 14b #,add # first,move 6a after #,trim #.,cut #,bin #".split(',') {
    due = reply(["order 1 3 4 6 10 12", form.replace("#", "{from}-{to}")])
    for mark in [".".repeat(2 + Int(more_dots)), "…", "–"] {
      expect reply(["order 1 3 4 6 10 12", form.replace("#", "{from}{mark}{to}")]) == due
    }
  }
}

test "dots anywhere else are only punctuation" {
  (dotted, plain) = each(
    ("drop 3a.3c", "drop 3a 3c"),
    ("drop 3a... 3c...", "drop 3a 3c"),
    ("drop 3a ..3c", "drop 3a 3c"),
    ("drop...3a", "drop 3a"),
    ("add 7b...after...4a", "add 7b after 4a"),
    ("why 1..3", "why 1"),
    ("who...has...the ring", "who has the ring"),
  )
  expect reply([dotted]) == reply([plain])
}

test "a command's other names do the same" {
  (other, usual) = each(
    ("remove 3a", "drop 3a"),
    ("show 7", "bin 7"),
    ("shots", "bin"),
    ("takes", "bin"),
    ("list", "cut"),
    ("show", "cut"),
    ("play", "screen"),
    ("retell", "screen"),
    ("exit", "quit"),
    ("help me", "help"),
  )
  expect reply([other]) == reply([usual])
  expect not reply([usual]).contains("I don't follow")
}

test "the plain questions in the help really are plain" {
  rows = help.lines().filter(line => line.starts_with("  ") and line.contains(" A "))
  forms = rows.join("").trim_suffix("?").split('?').list()
  expect forms.size == 16
  for form in forms {
    meant = command.parse(form.replace("A", "the butler").replace("B", "her"))
    expect meant is :ask(:story(:plain(_, _)), _)
  }

  expect help.lines().all(line => line.size < 80)
}

test "the help shows each form of question about footage" {
  form =
    each("what about 3c?", "what did you see in shot 4?", "what did you make of 3a-b?", "why 3c")
  expect help.contains(form)
  expect command.parse(form) is :ask(:footage(_), _)
}

test "undo skips the edits that did nothing" {
  expect reply(["order 1", "drop 1a", "drop 1a", "add 1c", "undo"]) == "Your cut (3 beats): 1a-c"
  expect reply(["clear", "undo", "undo"]) == "There's nothing to undo."
}

test "a refused edit says why, and changes nothing" {
  (line, reason) = each(
    ("add", "Which footage?"),
    ("add 2 after", "Which footage?"),
    ("add 2 first 3", "no footage called \"first\""),
    ("order 1 99", "no footage called \"99\""),
    ("order 1 1b", "only one print of 1b"),
    ("add 2 before 7", "name other footage"),
    ("drop 7", "isn't in your cut"),
    ("trim 3c-d", "only shortens"),
  )
  expect reply([line]).contains(reason)
  expect reply([line, "cut"]) == reply(["cut"])
}

test "the rough cut has the heroine longing for the microphone, until it's cut out" {
  expect reply(["screen"]).contains("The heroine longs for the microphone. [3c 4a]")
  expect not reply(["screen", "drop 3c", "screen"]).contains("microphone")
}

test "why takes the number of a belief" {
  expect reply(["order 11a 4a", "why 2"])
    .starts_with("2. The heroine longs for the soup. [11a 4a] - People react")
  expect reply(["order 11a 4a", each("why", "why 0", "why 4", "why -1")]).ends_with("from 1 to 3.")
}

test "a bare why follows up the last question, about the cut as it now stands" {
  asked = "who does she love?"
  expect reply([asked, "why?"]) == reply(["why does she love the microphone?"])
  expect reply([asked, "why?"]).contains("People look at whatever comes next. 1b She lifts")
  expect not reply([asked, "drop 3c", "why?"]).contains("microphone")
}

test "a bare why asks why not, or why, as the cut now stands" {
  asked = "Is the heroine in love with the captain?"
  expect reply([asked, each("why", "why not")])
    == "8. The heroine says yes to the captain. [3c 4b] Counts 2. \"That makes 2, and love takes 3.\""
  expect reply([asked, "drop 3c", "why not"]).contains("I weighed every sign, for and against.")
  expect reply([asked, "order 1a", "why not"]) == `"What captain? I saw no captain."`
}

test "a question mark makes no difference to a command" {
  line = each("drop? 3a? 3c", "why? 3", "job? 2", "help? me")
  expect reply([line]) == reply([line.replace("?", "")])
}

// Whatever she says about the cut, in answer to each kind of question.
fn testimony(edit game: Session) -> List<Text> {
  var lines = List<Text>()
  for thing in Thing.all { lines += game.respond("tell me about the {thing.name}") }
  for line in "who loves whom,why,who has the ring,why,are they engaged,why 1,why 2,why 5".split(
    ','
  ) {
    lines += game.respond(line)
  }

  retelling = game.respond("screen")
  lines + retelling[..retelling.find("") else panic("no marks")]
}

test "she says the same of a cut, however it was reached" (
  kept: BeatId,
  rest: List<BeatId>,
  earlier: List<BeatId>,
) {
  cut = notation.format(strip_of([kept] + rest).ids)
  var fresh = Session(), used = Session()
  _ = fresh.respond("order {cut}")

  _ = used.respond("add {notation.format(strip_of(earlier).ids)}")
  _ = testimony(edit used)
  _ = used.respond("order {cut}")
  _ = used.respond("add 3 9 12 first")
  _ = used.respond("screen")
  if used.cut != fresh.cut { _ = used.respond("undo") }
  expect testimony(edit used) == testimony(edit fresh)
}

test "a job is done by screening it, and brings up the first one left" {
  lines: List<Str> = ["job 4", "order 3b 11a 4a 11b 10a"]
  expect not reply(lines + ["jobs"]).contains("[x]")
  expect reply(lines + ["hint"]).contains("two beats of soup")
  expect reply(lines + ["screen"]).contains("You are paid in oxtail. JOB 1 OF 6")
  expect reply(lines + ["screen", "jobs"]).contains("[x] job 4")
  expect not reply(lines + ["screen", "job 4", "screen"]).contains("PRINT IT")
  expect reply([each("job 0", "job 7")]) == "The jobs run from 1 to 6."
}

test "the game ends when the last job is done" {
  var game = Session()
  for index, cut in solutions {
    expect not game.respond("screen").any(line => line.starts_with("PRINT IT"))
    _ = game.respond("order {cut}")
    lines = game.respond("screen")
    expect lines.any(line => line.starts_with("PRINT IT"))
    expect lines.any(line => line.starts_with("THE END")) == (index == solutions.size - 1)
  }
}

type Verb = add | drop | trim | order | clear | undo | screen | why | job | who
const vocabulary = "1,3,3c,3a-b,4,4a,9b,11,0,before,after,first,she,loves,him,ring,has"

test "any mix of commands gets a reply" (lines: List<(Verb, List<u8>)>, noise: Text) {
  var game = Session()
  _ = game.respond(noise)
  for (verb, picks) in lines {
    rest = picks.map(pick => phrase(vocabulary, pick)).join(" ")
    expect not game.respond("{verb.name} {rest}").is_empty()
  }
}
