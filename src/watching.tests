import ./helpers { named }

fn ideas(cut: Str) -> List<Idea> {
  watch(named(cut).project()).map(seen => seen.idea).filter(idea => idea is not :appears(_))
}

test "the same face longs for whatever came before" {
  expect ideas("2b 4a") == [:feels(:heroine, :longing, :captain)]
  expect ideas("2b 11a 4a") == [:feels(:heroine, :longing, :soup)]
  expect ideas("3d 4a") == [:feels(:heroine, :longing, :microphone)]
  expect ideas("4a 2b") == [:feels(:heroine, :longing, none)]
}

test "looks and lines land on whatever comes next" {
  expect ideas("11a 1b 8a 2b") == [:looks(:heroine, :butler)]
  expect ideas("11a 1b") == [:looks(:heroine, none)]
  expect ideas("3b-c 1a")
    == [:says(:captain, :love_you, :microphone), :says(:captain, :marry_me, :heroine)]
}

test "nobody looks at or reacts to herself" {
  expect ideas("11a 1b 4a 8a") == [:looks(:heroine, :butler), :feels(:heroine, :longing, :soup)]
}

test "an answer is to the last question that someone else asked" {
  soup = Asked { asker: :butler, line: :more_soup }
  proposal = Asked { asker: :captain, line: :marry_me }
  expect ideas("3c 8b 3b 4b").last() == :answers(:heroine, :yes, soup)
  expect ideas("3c 8b 10b").last() == :answers(:butler, :yes, proposal)
  expect ideas("3b 5a").last() == :answers(:heroine, :no, none)
}

test "the beats that an impression cites are enough to cause it" (screen: List<Beat>) {
  for seen in watch(screen) {
    var excerpt: List<Beat> = [screen[seen.earlier]]
    if seen.later != seen.earlier { excerpt.push(screen[seen.later]) }
    expect watch(excerpt).any(again => again.idea == seen.idea)
  }
}
