import ./audience/film { Prop, Thing }
import ./audience/reading/words { words_of }
import ./command
import ./footage { BeatId }
import ./helpers { named, reply_after, strip_of }
import ./listing
import ./screening { Screening }
import ./session { rough_cut }

const moods = "5b 2b 6c 8a 4c 7c"
const heist = "1a 10a 4a 6a 9b-c"

const yes = `"Yes, dear."`
const no = `"No, dear."`

fn ask(line: Str, cut: Str = rough_cut) -> List<Text> { reply_after(Screening(named(cut)), line) }

test "a yes to love gives that love, and a no gives the ones that there are" {
  expect ask(each("does he love her?", "Wasn't the captain in love with heroine")) == [
    yes,
    " 12. The captain is in love with the heroine. Well, who wouldn't be?",
    "     [3a-b 1b 3c 4a]",
  ]
  expect ask(each("Is the heroine in love with the captain?", "doesn’t she love him?")) == [
    no,
    " 11. The heroine is in love with the microphone. Tall, dark, and such a good",
    "     listener. [1b 3c 4a]",
  ]
  expect ask("did the butler love her?") == [no]
}

test "jealousy runs one way" {
  expect ask("is he jealous of the butler?", "3b 1a 10a 2d")
    == [yes, "  8. The captain is jealous of the butler. There'll be a duel. [3b 1a 10a 2d]"]
  expect ask("is the butler jealous of him?", "3b 1a 10a 2d") == [no]
}

test "an engagement is the same whichever of them began it" {
  line = each(
    "won't she marry him?",
    "will he marry her?",
    "is she engaged to the captain?",
    "aren't the heroine and the captain engaged?",
    "was he going to marry her?",
  )
  expect ask(line)
    == [yes, " 13. The captain is going to marry the heroine. I shall need a hat. [3c 4a-b]"]
  expect ask(line, "3c 5a") == [no]
}

test "only the thief stole the ring" {
  expect ask("did the butler steal the ring?", heist) == [
    yes,
    " 10. The butler stole the ring from the heroine. It's always the quiet ones.",
    "     [6a 9b-c]",
  ]
  expect ask(each("did she steal the ring?", "is she engaged to the butler?"), heist) == [no]
}

test "a feeling may be at any moment, but has to be about whoever is named" {
  expect ask("is she sad?", moods) == [
    yes,
    "  2. The heroine grieves over something, but I came in too late to see what.",
    "     [5b]",
  ]
  expect ask("was she sad about the captain?", moods) == [no]
  expect ask("is she angry {each("with", "at", "about", "by")} him?", moods)
    == [yes, "  4. The heroine is furious with the captain. [2b 6c]"]
  expect ask("is she angry?") == [no]
}

test "a prop is with whoever she last saw holding it" {
  expect ask("does the captain have the ring?")
    == [no, " 10. The ring passes from the butler to the heroine. [9b 6a]"]
  expect ask("does the soup have the ring?", "3a 11b 13a 14a")
    == [yes, "  4. The captain drops the ring in the soup. [3a 11b]"]
  expect ask("does he have the {each("rose", "flower")}?", "3a 11b 13a 14a")
    == [yes, "  5. The captain has the rose. [13a]"]
  expect ask("does she have the ring?", "1a 14a") == [no]
}

test "a prop is with whoever holds it last in the film itself" (ids: List<BeatId>, prop: Prop) {
  screened = Screening(strip_of(ids))
  holder = screened.cut.project().last_where(beat => beat.prop == prop)?.subject
  for who in Thing.all {
    given = reply_after(screened, "does the {who.name} have the {prop.name}?")
    expect (given[0] == yes) == (holder == who)
  }
}

test "who and what get the beliefs that a yes would give" {
  expect ask(each("who is sad?", "Who was sad"), moods) == [
    "  2. The heroine grieves over something, but I came in too late to see what.",
    "     [5b]",
    "  6. The captain grieves over the heroine. [4c 7c]",
  ]
  expect ask("who is angry with him?", moods)
    == ["  4. The heroine is furious with the captain. [2b 6c]"]
  expect ask("who has the ring?")
    == [" 10. The ring passes from the butler to the heroine. [9b 6a]"]
  expect ask("what is he holding?", "3a 11b 13a 14a") == ["  5. The captain has the rose. [13a]"]
  expect ask("what is the captain holding?", "6a 13a 3a") == [
    "  3. The captain has the rose. [13a]",
    "  4. The ring passes from the heroine to the captain. [6a 3a]",
  ]
}

test "with no such beliefs, who gets nobody and what gets nothing" {
  expect ask("who is sad?") == [`"Nobody, dear."`]
  expect ask("who has the ring?", "1a 14a") == [`"Nobody, dear."`]
  expect ask("what is the butler holding?", each(rough_cut, "8a")) == [`"Nothing, dear."`]
}

test "she says what several are holding" {
  expect ask("what are the captain and the heroine holding?")
    == [" 10. The ring passes from the butler to the heroine. [9b 6a]"]
  expect ask("what are the captain and the butler holding?{each("", " why")}")
    == [`"Nothing, dear."`]
  expect ask("what is the butler or the captain holding?", "3a 10a")
    == ["  2. The captain has the ring. [3a]", "  4. The butler has the rose. [10a]"]
  expect ask("what is the butler or the captain holding? why", "3a 10a") == [
    "  2. The captain has the ring. [3a]",
    "   - I saw it with my own eyes.",
    "       3a  The captain kneels with a ring, and looks up.     looks ->",
    "  4. The butler has the rose. [10a]",
    "   - I saw it with my own eyes.",
    "      10a  The butler smolders, a rose in his teeth.         <- longing",
  ]
  expect ask("what are the captain and the dog holding?") == [`"What dog? I saw no dog."`]
  expect ask("what are the captain and the vicar holding?") == [`"What vicar? I saw no vicar."`]
  expect ask("what aren't he and she holding?") == [`"Ask me what I saw, dear, not what I didn't."`]
}

test "why explains a yes, without the Yes" {
  line = each("why is she disgusted by the butler?", "isn't she disgusted? why not?")
  expect ask(line, moods) == [
    "  5. The heroine is revolted by the butler. [8a 4c]",
    "   - People react to whatever came before.",
    "       8a  The butler stands by, like furniture.",
    "       4c  A sneeze is coming. Her lip curls horribly.       <- disgust",
  ]
}

test "why explains the answer to who or what, or repeats the remark" {
  expect ask("who has the ring? why?") == Screening(named(rough_cut)).why(10)
  expect ask("why, what is she holding?") == Screening(named(rough_cut)).why(10)
  expect ask("who is sad? why not?") == [`"Nobody, dear."`]
  expect ask("what is he holding? why?") == [`"Nothing, dear."`]
}

const spurned = "3a-b 4a 6a 3c 11a 5a"

test "she counts up the signs of a love that didn't take" {
  expect ask("why doesn't she love him?", spurned) == [
    "  5. The heroine longs for the captain. [3b 4a]",
    "     Counts 3.",
    "  8. The heroine says no to the captain. [3c 5a]",
    "     Counts -3.",
    `"That makes 0, and love takes 3."`,
  ]
  expect ask("does she love the soup? why not?", spurned) == [`"That makes 0, and love takes 3."`]
  expect ask("why doesn't she love him?", moods).last() == `"That makes -3, and love takes 3."`
}

test "her reasons against jealousy are the glare and the loves" {
  expect ask("why isn't she jealous of him?", moods)
    == ["  4. The heroine is furious with the captain. [2b 6c]", `"It takes a glare at a rival."`]
  expect ask("why isn't he jealous of the butler?")
    == ask("who does he love?") + [`"It takes a glare at a rival."`]
}

const it_takes_a_proposal = `"It takes a proposal and a yes, or a ring between two people in love."`

test "her reasons against an engagement are the proposals, and what passed between the two" {
  expect ask("why aren't she and the captain engaged?", spurned) == [
    "  6. The ring passes from the captain to the heroine. [3a 6a]",
    "  7. The captain proposes to the soup. [3c 11a]",
    "  8. The heroine says no to the captain. [3c 5a]",
    "  9. The captain is in love with the heroine. Well, who wouldn't be? [3a-b 4a]",
    " 10. The heroine answered the captain's proposal, but it was put to another.",
    "     Awkward. [3c 11a 5a]",
    it_takes_a_proposal,
  ]
  expect ask("is she engaged to the butler? why not", heist) == [
    "  6. The ring passes from the heroine to the butler. [6a 9b]",
    "  8. The heroine is in love with the butler. One could do worse than a man who",
    "     dusts. [10a 4a]",
    "  9. The butler is in love with the heroine. All those years of handing her",
    "     things. [1a 10a]",
    " 10. The butler stole the ring from the heroine. It's always the quiet ones.",
    "     [6a 9b-c]",
    it_takes_a_proposal,
  ]
  expect ask("why won't she marry him?", "1a 3c")
    == ["  2. The captain proposes to thin air. [3c]", it_takes_a_proposal]

  // The ring has moved on since it passed between them.
  expect ask("why won't she marry the butler?", "9b 6a 11b") == [it_takes_a_proposal]
}

test "her reasons against a theft are the ring's moves and the guilty faces" {
  expect ask("why didn't the butler steal the ring?", "1a 9c 6a 9b") == [
    "  2. The butler feels guilty about the heroine. [1a 9c]",
    "  4. The ring passes from the heroine to the butler. [6a 9b]",
    `"It takes a change of hands, and then a guilty face."`,
  ]
}

test "her reasons against a feeling are all that she saw in the face" {
  expect ask("is she angry? why")
    == ["  7. The heroine longs for the microphone. [3c 4a]", `"That's all I saw in that face."`]
}

test "her reasons against a holder are everywhere that the prop has been" {
  expect ask("does the captain have the ring? why") == [
    "  2. The captain has the ring. [3a]",
    "  9. The ring passes from the captain to the butler. [3a 9b]",
    " 10. The ring passes from the butler to the heroine. [9b 6a]",
    `"I go by where I saw it last."`,
  ]
  expect ask("why doesn't she have the ring?", "1a 14a") == [`"I go by where I saw it last."`]
}

const rule_for_a_yes = "     It takes a proposal and a yes, or a ring between two people in love."

test "she gives her rule on engagements for a yes too, though she saw no ring" {
  expect ask("why will she marry him?", "3c 4b")[1] == rule_for_a_yes
}

test "her reasons name and cite nothing that was cut" (ids: List<BeatId>, a: Thing, b: Thing) {
  screened = Screening(strip_of(ids.first_items(10)))
  screen = screened.cut.project()
  logged = screened.cut.ids.map(id => listing.beat_line(id, "   "))
  for form in "does 1 love 2,is 1 jealous of 2,will 1 marry 2,did 1 steal the ring,is 1 sad".split(
    ','
  ) {
    line = "why {form.replace("1", a.name).replace("2", b.name)}"

    // The rule on engagements speaks of a ring, whatever is in the cut. The lines for the cut's own
    // beats are the editor's log, and not her words.
    given = reply_after(screened, line)
      .filter(row => row != it_takes_a_proposal and row != rule_for_a_yes and not logged.has(row))
      .join(" ")
    for word in words_of(given) {
      thing = Thing.from_name(word) else continue
      expect line.contains(word) or screen.any(beat => beat.shows(thing))
    }

    for cited in given.split('[').list()[1..] {
      expect named(cited.cut(']').0).ids.all(id => screened.cut.ids.has(id))
    }
  }
}

test "a beat is listed as the log describes it, even if that mentions something out of shot" {
  expect ask("why is the heroine sad?", "13b 5b") == [
    "  3. The heroine grieves over the captain. [13b 5b]",
    "   - People react to whatever came before.",
    "      13b  He treads where the spaniel has been, and gags.   <- disgust",
    "       5b  She weeps. There was a lot of onion in it.        <- sorrow",
  ]
}

test "what she never saw comes before a yes or a no" {
  expect ask("does she love the dog?") == [`"What dog? I saw no dog."`]
  expect ask("does he have the rose?") == [`"What rose? I saw no rose."`]
  expect ask("is the vicar sad?") == [`"What vicar? I saw no vicar."`]
  expect ask("is he sad?", "5b") == [`"Whom do you mean by 'he', dear?"`]
  expect ask("who has the rose?") == [`"What rose? I saw no rose."`]
  expect ask("who isn't sad?") == [`"Ask me what I saw, dear, not what I didn't."`]
  expect ask("is she sad? is he?") == [`"One question at a time, dear."`]
}

test "a line that isn't exactly a plain question is answered by its topic" {
  expect ask("{each("did", "didn't")} the captain have the ring?") == [
    "  2. The captain has the ring. [3a]",
    "  9. The ring passes from the captain to the butler. [3a 9b]",
    " 10. The ring passes from the butler to the heroine. [9b 6a]",
  ]
  expect ask("does she love the microphone or the captain?") == ask("who does she love?")
}

test "a word more, a word less or a word out of place makes a question no longer plain" {
  line = each(
    "well does she love him",
    "does she love him now",
    "does she not love him",
    "does she love",
    "does she love the",
    "does she love her microphone",
    "does the handsome captain love her",
    "does she love a captain",
    "doesnt she love him",
    "isn she in love with him",
    "is she jealous",
    "were she and he engaged",
    "are she and engaged",
    "are she and he and the butler engaged",
    "did she marry him",
    "does he steal the ring",
    "did he steal the rose",
    "is she sad about",
    "is she bored of him",
    "is she furious",
    "does he have ring",
    "does he have the soup",
    "is the",
    "does she love him why",
    "why why is she sad",
    "why not is she sad",
    "who's sad",
    "who isn‘t sad",
    "who is jealous",
    "who is sad now",
    "who had the ring",
    "who has the soup",
    "what was he holding",
    "what is holding",
    "what are he holding",
    "what are he she holding",
    "what are he and holding",
    "what are he and the holding",
    "what are he and her dog holding",
    "what were he and she holding",
  )
  meant = command.parse(line)
  expect meant is not :ask(:story(:plain(_, _)), _)
}
