import ./audience/film { Beat, Prop, Thing }
import ./audience/watching { Asked, Idea, watch }
import ./helpers { named }

fn ideas(cut: Str) -> List<Idea> {
  watch(named(cut).project()).map(seen => seen.idea).filter(idea => idea is not :appears(_))
}

test "the same face longs for whatever came before" {
  expect ideas("2b 4a") == [:feels(:heroine, :longing, :captain)]
  expect ideas("2b 11a 4a") == [:feels(:heroine, :longing, :soup)]
  expect ideas("3d 4a") == [:feels(:heroine, :longing, :microphone)]
  expect ideas("4a 2b") == [:feels(:heroine, :longing, none)]
}

test "looks and lines land on whatever comes next" {
  expect ideas("11a 1b 8a 2b") == [:looks(:heroine, :butler)]
  expect ideas("11a 1b") == [:looks(:heroine, none)]
  expect ideas("3b-c 1a")
    == [:says(:captain, :love_you, :microphone), :says(:captain, :marry_me, :heroine)]
}

test "nobody looks at or reacts to herself" {
  expect ideas("11a 1b 4a 8a") == [:looks(:heroine, :butler), :feels(:heroine, :longing, :soup)]
}

test "an answer is to the last question that someone else asked" {
  soup = Asked { asker: :butler, line: :more_soup }
  proposal = Asked { asker: :captain, line: :marry_me }
  expect ideas("3c 8b 3b 4b").last() == :answers(:heroine, :yes, soup)
  expect ideas("3c 8b 10b").last() == :answers(:butler, :yes, proposal)
  expect ideas("3b 5a").last() == :answers(:heroine, :no, none)
}

test "the beats that an impression cites are enough to cause it" (screen: List<Beat>) {
  for seen in watch(screen) {
    var excerpt: List<Beat> = [screen[seen.earlier]]
    if seen.later != seen.earlier { excerpt.push(screen[seen.later]) }
    expect watch(excerpt).any(again => again.idea == seen.idea)
  }
}

fn handovers(cut: Str) -> List<Idea> { ideas(cut).filter(idea => idea is :passes(_, _, _)) }

test "a prop changes hands only when both positions are in the cut" {
  expect handovers("3a 11a 6a") == [:passes(:captain, :ring, :heroine)]
  expect handovers("6a 3a") == [:passes(:heroine, :ring, :captain)]
  expect handovers(each("3b 6a", "3a 6b", "13a 6a", "14a 6a", "6b-c")) == []
}

test "trimming the ring out of the butler's shot hides its detour" {
  expect handovers("3a 9 6a")
    == [:passes(:captain, :ring, :butler), :passes(:butler, :ring, :heroine)]
  expect handovers("3a 9a 9c 6a") == [:passes(:captain, :ring, :heroine)]
}

test "she follows props as a continuity sheet would" (screen: List<Beat>) {
  var holders = Map<Prop, Thing>(), expected = List<Idea>()
  for beat in screen {
    prop = beat.prop else continue
    if holders.get(prop) is some(holder) and holder != beat.subject {
      expected.push(:passes(holder, prop, beat.subject))
    }

    holders[prop] = beat.subject
  }

  expect watch(screen).map(seen => seen.idea).filter(idea => idea is :passes(_, _, _)) == expected
}

test "no look, line, feeling or answer gets past her" (screen: List<Beat>) {
  noticed = watch(screen)
    .count(seen => seen.idea is :looks(_, _) | :says(_, _, _) | :feels(_, _, _) | :answers(_, _, _))
  expect noticed == screen.count(beat => beat.action is not none)
}
