// Types each line into a new game, and returns the last reply on one line.
fn reply(lines: [Str]) -> Text {
  var game = Session(), last = List<Text>()
  for line in lines { last = game.respond(line) }
  last.join(" ").words().list().join(" ")
}

test "each edit reports the new cut" {
  expect reply(["order 1b, 3 4A"]) == "Your cut (6 beats): 1b 3a-d 4a"
  expect reply(["order 3", "add 4a", "add 1b first", "trim 3c"]) == "Your cut (3 beats): 1b 3c 4a"
  expect reply(["order 1", "move 1c before 1b", "drop 1a"]) == "Your cut (2 beats): 1c 1b"
  expect reply(["order 1", "move 1a after 1b", "move 1b last"]) == "Your cut (3 beats): 1a 1c 1b"
  expect reply(["clear", "cut"]) == "Your cut is empty."
}

test "undo skips the edits that did nothing" {
  expect reply(["order 1", "drop 1a", "drop 1a", "add 1c", "undo"]) == "Your cut (3 beats): 1a-c"
  expect reply(["clear", "undo", "undo"]) == "There's nothing to undo."
}

test "a refused edit says why, and changes nothing" {
  (line, reason) = each(
    ("add", "Which footage?"),
    ("add 2 after", "Which footage?"),
    ("add 2 first 3", "no footage called \"first\""),
    ("order 1 99", "no footage called \"99\""),
    ("order 1 1b", "only one print of 1b"),
    ("add 2 before 7", "name other footage"),
    ("drop 7", "isn't in your cut"),
    ("trim 3c-d", "only shortens"),
  )
  expect reply([line]).contains(reason)
  expect reply([line, "cut"]) == reply(["cut"])
}

test "the rough cut has the heroine longing for the microphone, until it's cut out" {
  expect reply(["screen"]).contains("The heroine longs for the microphone. [3c 4a]")
  expect not reply(["screen", "drop 3c", "screen"]).contains("microphone")
}

test "why takes the number of a belief" {
  expect reply(["order 11a 4a", "why 2"])
    .starts_with("2. The heroine longs for the soup. [11a 4a] - People react")
  expect reply(["order 11a 4a", each("why", "why 0", "why 4", "why -1")]).ends_with("from 1 to 3.")
}

test "a bare why follows up the last question, about the cut as it now stands" {
  asked = "who does she love?"
  expect reply([asked, "why?"]) == reply(["why does she love the microphone?"])
  expect reply([asked, "why?"]).contains("People look at whatever comes next. 1b She lifts")
  expect not reply([asked, "drop 3c", "why?"]).contains("microphone")
}
