import ./helpers { named, strip_of }

test "shots, beats and runs" {
  expect format(named("3").ids) == "3a-d"
  expect format(named("3b 3c 10a-10b 4c-c 5a").ids) == "3b-c 10a-b 4c 5a"
  expect format(named("3b 3a").ids) == "3b 3a"
}

test "what isn't footage is refused" {
  word = each("0", "15", "3e", "3c-a", "3a-", "3-c", "3ab", "a", "3a-4b", "9".repeat(30), "3é")
  expect parse([word]) fails :unknown(_)
}

test "a name is read by its spelling, whether or not it was filmed" {
  expect parse_name("15") == Name { shot: 15, letters: none }
  expect parse_name("3e") == Name { shot: 3, letters: ('e', 'e') }
  expect parse_name(each("3b-z", "3b-3z")) == Name { shot: 3, letters: ('b', 'z') }
  expect parse_name(each("", "c", "3c-a", "3a-", "3-c", "3ab", "3a-4b", "-3", "3é", "3!")) is none
}

test "a command refuses a run that goes past the end of its shot" {
  expect parse([each("3a-e", "3d-e", "3e-f", "15a-b")]) fails :unknown(_)
}

expect parse([]) fails :nothing_named
expect parse(["1", "1a"]) fails :repeated(0)

test "any two beats, side by side, read back as just those two" {
  for first in 0..footage.entries.size {
    for second in 0..footage.entries.size {
      pair = strip_of([first, second])
      expect named(format(pair.ids)).ids == pair.ids
    }
  }
}

test "a strip's name reads back as that strip" (first: BeatId, rest: List<BeatId>) {
  piece = strip_of([first] + rest)
  expect named(format(piece.ids)).ids == piece.ids
}
