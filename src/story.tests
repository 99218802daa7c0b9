import ./footage { BeatId }
import ./helpers { named, strip_of }

fn verdicts(cut: Str) -> List<Text> {
  conclude(watching.watch(named(cut).project())).map(
    found => "{found.verdict.who.name} {found.verdict.relation.name} {found.verdict.whom.name}"
  )
}

test "love takes longing, a declaration or several smaller signs" {
  expect verdicts("3d 4a") == ["heroine loves microphone"]
  expect verdicts("3b 11a") == ["captain loves soup"]
  expect verdicts("1b 8a") == []
  expect verdicts("8a 6b") == []
  expect verdicts("1b 8a 6b") == ["heroine loves butler"]
  expect verdicts("12a 13a") == ["spaniel loves captain"]
}

test "an untrimmed sneeze or yawn undoes a longing" {
  expect verdicts(each("2b 4", "2b 4a 1c")) == []
}

test "the last answer to a proposal stands" {
  expect verdicts(each("3c 4b", "3c 5a 4b")) == ["captain engaged_to heroine"]
  expect verdicts(each("3c 5a", "3c 4b 5a")) == ["heroine refused captain"]
  expect verdicts("3c 10b") == ["captain engaged_to butler"]
}

test "a yes is no engagement unless the proposal was put to her" {
  expect verdicts(each("2c 4b", "4b 3c 1a", "3c 1a 8b 4b")) == []
  expect verdicts("3c 11a 4b") == ["heroine intruded_on captain"]
}

test "a ring engages two lovers, unless it moves on or she says no" {
  engaged = "captain engaged_to heroine"
  expect verdicts("3a-b 4a 6a").has(engaged)
  expect not verdicts(each("3a 4a 6a", "3a-b 6a", "3b 4a 6a", "3a-b 4a 6a 11b")).has(engaged)
  expect verdicts("1b 3a-b 4a 6a-b 3c 5a")
    == ["heroine loves captain", "captain loves heroine", "heroine refused captain"]
  expect not verdicts("6a 3a-b 4a 3c 4b").has("heroine engaged_to captain")
}

test "anger is jealousy only at a rival" {
  expect verdicts("3b 1a 14b 4a 3d 2d").has("captain jealous_of microphone")
  expect verdicts("3b 1a 10a 2d").has("captain jealous_of butler")
  expect verdicts("3b 1a 8a 2d") == ["captain loves heroine"]
}

test "theft takes both positions of the ring, and then guilt" {
  expect verdicts("6a 9b-c") == ["butler robbed heroine"]
  expect verdicts("3a 12c") == ["spaniel robbed captain"]
  expect verdicts(each("1a 9b-c", "6a 9b", "6a 9c 9b", "6a 9c")) == []
}

test "a conclusion's grounds are enough to reach it" (ids: List<BeatId>) {
  for found in conclude(watching.watch(strip_of(ids).project())) {
    grounds = found.grounds.sorted_by(sign => sign.later)
    expect conclude(grounds).any(again => again.verdict == found.verdict)
  }
}
