import ./audience/story { Verdict, conclude }
import ./audience/watching { Idea, Impression }
import ./footage { BeatId }
import ./helpers { named, strip_of }

fn verdicts(cut: Str) -> List<Text> {
  conclude(watching.watch(named(cut).project())).map(
    found => "{found.verdict.who.name} {found.verdict.relation.name} {found.verdict.whom.name}"
  )
}

test "love takes longing, a declaration or several smaller signs" {
  expect verdicts("3d 4a") == ["heroine loves microphone"]
  expect verdicts("3b 11a") == ["captain loves soup"]
  expect verdicts("1b 8a") == []
  expect verdicts("8a 6b") == []
  expect verdicts("1b 8a 6b") == ["heroine loves butler"]
  expect verdicts("12a 13a") == ["spaniel loves captain"]
}

test "each sign weighs what NOTES.md says" {
  proposed = watching.Asked { asker: :captain, line: :marry_me }
  (idea, weight): (Idea, Int) = each(
    (:feels(:heroine, :longing, :captain), 3),
    (:says(:heroine, :love_you, :captain), 3),
    (:feels(:heroine, :joy, :captain), 2),
    (:says(:heroine, :marry_me, :captain), 2),
    (:answers(:heroine, :yes, proposed), 2),
    (:passes(:heroine, :rose, :captain), 2),
    (:looks(:heroine, :captain), 1),
    (:feels(:heroine, :sorrow, :captain), 1),
    (:says(:heroine, :carry_me, :captain), 1),
    (:feels(:heroine, :guilt, :captain), 0),
    (:says(:heroine, :more_soup, :captain), 0),
    (:answers(:heroine, :yes, watching.Asked { ..proposed, line: :carry_me }), 0),
    (:answers(:heroine, :no, watching.Asked { ..proposed, line: :more_soup }), 0),
    (:passes(:heroine, :ring, :captain), 0),
    (:passes(:captain, :rose, :heroine), 0),
    (:feels(:heroine, :longing, :butler), 0),
    (:feels(:heroine, :boredom, :captain), -2),
    (:feels(:heroine, :disgust, :captain), -3),
    (:feels(:heroine, :anger, :captain), -3),
    (:answers(:heroine, :no, proposed), -3),
  )

  // Looks make up the difference, so one too few must leave her unconvinced.
  looks = each(0..=7)
  ideas = [idea] + List.filled(looks, Idea.looks(:heroine, :captain))
  concluded = conclude(ideas.map(sign => Impression { idea: sign, earlier: 0, later: 1 }))
  in_love = Verdict { who: :heroine, relation: :loves, whom: :captain }
  expect concluded.any(found => found.verdict == in_love) == (weight + looks >= 3)
}

test "sorrow, asking to be carried or a yes can tip the balance" {
  expect verdicts("1b 2b 5b 7a 1a") == []
  expect verdicts("2b 6b 5b") == ["heroine loves captain"]
  expect verdicts("13a 2c 6b") == ["captain loves heroine"]
  expect verdicts("3c 4b 1b 2b") == ["heroine loves captain", "captain engaged_to heroine"]
}

test "an untrimmed sneeze or yawn undoes a longing" {
  expect verdicts(each("2b 4", "2b 4a 1c")) == []
}

test "the last answer to a proposal stands" {
  expect verdicts(each("3c 4b", "3c 5a 4b")) == ["captain engaged_to heroine"]
  expect verdicts(each("3c 5a", "3c 4b 5a")) == ["heroine refused captain"]
  expect verdicts("3c 10b") == ["captain engaged_to butler"]
}

test "a yes is no engagement unless the proposal was put to her" {
  expect verdicts(each("2c 4b", "4b 3c 1a", "3c 1a 8b 4b")) == []
  expect verdicts("3c 11a 4b") == ["heroine intruded_on captain"]
}

test "a ring engages two lovers, unless it moves on or she says no" {
  engaged = "captain engaged_to heroine"
  expect verdicts("3a-b 4a 6a").has(engaged)
  expect not verdicts(each("3a 4a 6a", "3a-b 6a", "3b 4a 6a", "3a-b 4a 6a 11b")).has(engaged)
  expect verdicts("1b 3a-b 4a 6a-b 3c 5a")
    == ["heroine loves captain", "captain loves heroine", "heroine refused captain"]
  expect not verdicts("6a 3a-b 4a 3c 4b").has("heroine engaged_to captain")
}

test "anger is jealousy only at a rival" {
  expect verdicts("3b 1a 14b 4a 3d 2d").has("captain jealous_of microphone")
  expect verdicts("3b 1a 10a 2d").has("captain jealous_of butler")
  expect verdicts("3b 1a 8a 2d") == ["captain loves heroine"]
}

test "theft takes both positions of the ring, and then guilt" {
  expect verdicts("6a 9b-c") == ["butler robbed heroine"]
  expect verdicts("3a 12c") == ["spaniel robbed captain"]
  expect verdicts(each("1a 9b-c", "6a 9b", "6a 9c 9b", "6a 9c")) == []
}

test "somebody else's guilt makes nobody a thief" {
  expect verdicts("6a 9b 12c") == ["spaniel robbed butler"]
  expect verdicts("3a 6a 9c") == []
}

test "a stolen ring makes no engagement" {
  loves: List<Text> = ["heroine loves butler", "butler loves heroine"]
  expect verdicts("1a 10a 4a 6a 9b-c") == loves + ["butler robbed heroine"]
  expect verdicts(each("1a 10a 4a 6a 9b", "1a 10a 4a 6a 9c 9b"))
    == loves + ["heroine engaged_to butler"]
  expect verdicts("12a 1a 12b 4a 6a 12c")
    == ["heroine loves spaniel", "spaniel loves heroine", "spaniel robbed heroine"]
}

test "a thief can still be engaged, by a yes or by handing the ring on" {
  expect verdicts("6a 9b-c 3c 10b") == ["captain engaged_to butler", "butler robbed heroine"]
  expect verdicts("1a 10a 4a 3a 9b-c 6a").last_items(2)
    == ["butler engaged_to heroine", "butler robbed captain"]
}

test "a conclusion's grounds are enough to reach it" (ids: List<BeatId>) {
  for found in conclude(watching.watch(strip_of(ids).project())) {
    grounds = found.grounds.sorted_by(sign => sign.later)
    expect conclude(grounds).any(again => again.verdict == found.verdict)
  }
}
