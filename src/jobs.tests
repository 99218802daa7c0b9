import random
import ./helpers { named, reply_after, shuffled, solutions, strip_of }

fn unmet(job: Size, cut: Str) -> List<Need> {
  all[job].needs.filter(need => not need.is_met_by(Screening(named(cut))))
}

test "every job can be done, and no cut here does another's job" {
  expect solutions.size == all.size
  for index, job in all {
    expect not job.is_done_by(Screening(helpers.strip_of([])))
    for other, cut in solutions {
      expect job.is_done_by(Screening(named(cut))) == (index == other)
    }
  }
}

test "a near miss fails just the need that it misses" {
  expect unmet(0, "3a-b 1b 3c 2b 4a-b 6a") == [:equipment_ignored]
  expect unmet(0, "3a-b 1b 2a 3c 2b 4a-b 6a") == [:equipment_ignored]
  expect unmet(0, "3a-b 4a 6a") == [:proposal]
  expect unmet(0, "3a-b 1a 3c 2b 4a-b 9b 6a") == [:travels(:ring, [:captain, :heroine])]
  expect unmet(0, "3b 1a 3c 2b 4a-b 6a") == [:travels(:ring, [:captain, :heroine])]
  expect unmet(0, "3a-b 1a 3c 2b 4a-b 6a 11a 7b") == [:loves_only(:captain, :heroine)]
  expect unmet(1, each("3a-b 4a 6a", "1a 7b 3a 4a-b 6a")) == [:silence]
  expect unmet(5, "8a 3b 1a 3c 4a 5a 14b 2d") == [:at_most(7)]
}

test "a couple are engaged whichever of them gave the ring" {
  expect unmet(1, each("1a 7b 3a 4a 6a", "1a 7b 4a 6a 3a")) == []
}

// What a player would ask her to check a need, by topic or plainly, and the words in her reply that
// settle it.
fn cross_examination(need: Need) -> (List<Text>, Text)? {
  :concludes(one, relation, other) = need else return none
  (who, whom) = ("the {one.name}", "the {other.name}")
  match relation {
    :engaged_to =>
      (["were {who} and {whom} engaged?", "are {who} and {whom} engaged?"], "is going to marry")
    :refused => (
      ["would {who} marry {whom}?", "why won't {who} marry {whom}?"],
      "{who} has turned {whom} down",
    )
    :jealous_of =>
      (["is {who} jealous?", "is {who} jealous of {whom}?"], "{who} is jealous of {whom}")
    :robbed =>
      (["who is the thief?", "did {who} steal the ring?"], "{who} stole the ring from {whom}")
    :loves | :intruded_on => panic("no job needs this yet")
  }
}

test "a mark agrees with what she says when she's asked" (seed: u64) {
  var rng = random.new(seed)
  for index, job in all {
    for _ in 0..10 {
      // A solution's own beats, in another order, often come near to doing the job.
      screened = Screening(strip_of(shuffled(named(solutions[index]).ids, edit rng)))
      for need in job.needs {
        (lines, words) = cross_examination(need) else continue
        for line in lines {
          said = reply_after(screened, line).join(" ").lower_ascii()
          expect need.is_met_by(screened) == said.contains(words)
        }
      }
    }
  }
}

test "a need is worded as what it asks for" {
  (need, words): (Need, Str) = each(
    (:concludes(:captain, :engaged_to, :heroine), "the captain is going to marry the heroine"),
    (:concludes(:heroine, :refused, :captain), "the heroine turns down the captain"),
    (:concludes(:butler, :jealous_of, :captain), "the butler is jealous of the captain"),
    (:concludes(:butler, :robbed, :heroine), "the butler steals the ring from the heroine"),
    (:loves_only(:butler, :soup), "the butler loves the soup, and no other"),
    (
      :travels(:rose, [:butler, :heroine]),
      "the rose goes from butler to heroine, and nowhere else",
    ),
    (:at_most(7), "it runs for 7 beats or fewer"),
  )
  expect need.wording() == words
}
