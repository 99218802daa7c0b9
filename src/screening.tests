import ./audience/film { Thing }
import ./helpers { named, reply_after, shuffled_bin, strip_of }

test "she retells the scene, and cites the shots for each belief" {
  expect Screening(named("3c 4a-b")).retell() == [
    "\"Now, let me see.\"",
    "  1. There was a captain, a microphone and a heroine. [3c 4a]",
    "  2. The captain proposes to the heroine. [3c 4a]",
    "  3. The heroine longs for the microphone. [3c 4a]",
    "  4. The heroine says yes to the captain. [3c 4b]",
    "\"So it's perfectly obvious.\"",
    "  5. The heroine is in love with the microphone. Tall, dark, and such a good",
    "     listener. [3c 4a]",
    "  6. The captain is going to marry the heroine. I shall need a hat. [3c 4a-b]",
  ]
}

test "she explains a belief by its beats" {
  expect Screening(named("13a 11a 6b")).explain(2) == [
    "  3. The rose passes from the captain to the heroine. [13a 6b]",
    "   - I saw it in one place, and then in the other.",
    "      13a  The captain strides in with a rose.",
    "       6b  She beams over a rose.                            <- joy",
  ]
}

test "an offer of soup doesn't make her speak of a soup that she hasn't seen" {
  expect Screening(named("8b")).report(1)
    == ["  2. The butler offers a second helping to thin air. [8b]"]
}

test "love doesn't cite a shot that had no bearing on it" {
  // The ring passes from him to her in 3a and 6a, which is no sign of love in itself.
  expect Screening(named("3a 11a 3b 1a 6a")).retell().last()?.ends_with("[3b 1a]") == true
}

// The shots that are printed beside the one belief that begins with `words`.
fn shots_cited(cut: Str, words: Str) -> Text {
  screening = Screening(named(cut))
  [index] = List
      .filled_by(screening.beliefs.size, at => at)
      .filter(at => voice.tell(screening.beliefs[at]).starts_with(words))
    else panic("not one belief")
  printed = screening.report(index).join(" ").cut('[').1 else panic("no sources")
  printed.trim_suffix("]")
}

test "a conclusion cites its own shots, whatever else is in the cut" {
  (scene, words, shots) = each(
    ("3b 1a 8a 7c 2b 4a", "The captain is in love", "3b 1a"),
    ("2b 4a 1c 8a 5b 7c 6b", "The heroine is in love", "2b 4a 1c 7c 6b"),
    ("3b 1a 10a 2d", "The captain is jealous", "3b 1a 10a 2d"),
    ("3c 1a 5a 4b 10b", "The captain is going to marry", "3c 1a 4b"),
    ("3c 1a 4b 5a 10b", "The heroine has turned", "3c 1a 5a"),
    ("3c 1a 4b 10b", "The butler answered", "3c 1a 10b"),
    ("9b 1a 7b 3a 4a 6a", "The captain is going to marry", "1a 7b 3a 4a 6a"),
    ("3a 6a 9b 12c 9c", "The butler stole", "6a 9b-c"),
  )
  aside = "9a 11a 1b 14a 12b 7a 2a"
  expect shots_cited(each(scene, "{aside} {scene}", "{scene} {aside}"), words) == shots
}

test "she says who has each prop when she first sees it, and then only when it moves" {
  expect Screening(named("3a 6b-c 6a 13a"))
      .ideas()
      .filter(idea => idea is :holds(_, _) | :passes(_, _, _))
    == [
      :holds(:captain, :ring),
      :holds(:heroine, :rose),
      :passes(:captain, :ring, :heroine),
      :passes(:heroine, :rose, :captain),
    ]
}

test "a theft cites the guilty face, and not whatever came before it" {
  screening = Screening(named("6a 9b 11a 9c"))
  expect screening.report(3) == ["  4. The butler feels guilty about the soup. [11a 9c]"]
  expect screening.explain(4) == [
    "  5. The butler stole the ring from the heroine. It's always the quiet ones.",
    "     [6a 9b-c]",
    "     First it changes hands, and then there's that guilty face.",
    "   - The ring passes from the heroine to the butler. I saw it in one place,",
    "     and then in the other.",
    "       6a  The ring sparkles on the heroine's finger.",
    "       9b  He has the ring on his little finger.",
    "   - The butler has a guilty face. I saw it with my own eyes.",
    "       9c  He starts guiltily, and hides his hands.          <- guilt",
  ]
}

test "she makes nothing of an empty screen" {
  expect Screening(Strip()).retell() == ["\"Has it started, dear?\""]
}

test "whatever she names is in the shots that she cites" (ids: List<BeatId>) {
  screening = Screening(strip_of(ids))
  for index, belief in screening.beliefs {
    cited = strip_of(screening.sources(belief)).project()
    expect not cited.is_empty()
    for word in voice.tell(belief).split_in(ascii_set(" .,'?")) {
      if Thing.from_name(word) is some(thing) { expect cited.any(beat => beat.shows(thing)) }
    }

    expect screening.explain(index).all(line => line.size < 80)
  }
}

test "why lists just the beats that the belief cites" (ids: List<BeatId>) {
  screening = Screening(strip_of(ids))
  for index, belief in screening.beliefs {
    lines = screening.explain(index)
    expect screening.cut.ids.filter(id => lines.has(listing.beat_line(id, "   ")))
      == screening.sources(belief)
  }
}

test "the whole bin, in any order, is retold within the page and with sources" (seed: u64) {
  screening = shuffled_bin(seed)
  var reports = List<Text>()
  for index, belief in screening.beliefs {
    lines = screening.report(index)
    reports += lines
    expect lines.all(line => line.size < 80)
    printed = lines.join(" ").cut('[').1 else panic("no sources")
    expect named(printed.trim_suffix("]")).ids == screening.sources(belief)
  }

  // Apart from her remarks, a retelling and the widest question both give every belief in full.
  expect screening.retell().filter(line => not line.starts_with("\"")) == reports
  expect reply_after(screening, "what happened?") == reports
}
