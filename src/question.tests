// How a typed question is read, and which beliefs answer it by its topic.
import unicode
import ./audience/answering
import ./audience/film { Thing }
import ./audience/reading/words { words_of }
import ./audience/story { Verdict }
import ./audience/voice
import ./command
import ./footage { BeatId }
import ./helpers { named, phrase, query_in, reply, reply_after, shuffled_bin, strip_of }
import ./screening { Screening }

// Her remark, and then the first sentence of each belief that she gives.
fn answer(text: Str, cut: Str = "3a-b 1b 3c 4a-b 9b-c 6a") -> List<Text> {
  answer_after(Screening(named(cut)), text)
}

fn answer_after(screened: Screening, text: Str) -> List<Text> {
  (:story(asked), wants_reasons) = query_in(text) else panic("not about the story")
  given = answering.answer_to(asked, screened.beliefs, wants_reasons)
  var sentences = List<Text>()
  if given.remark is some(remark) { sentences.push(voice.say(remark).trim_chars("\"")) }
  for index in given.beliefs {
    sentences.push(voice.tell(screened.beliefs[index]).cut('.').0)
  }

  sentences
}

test "word order says which way love runs" {
  hers = "The heroine is in love with the microphone"
  his = "The captain is in love with the heroine"
  expect answer(each("Who loves whom?", "is anyone in love")) == [hers, his]
  expect answer(
    each("Who does the heroine love?", "who's she in love with", "has she loved the mic")
  ) == [hers]
  expect answer(
    each("Who loves the heroine?", "who is loved by the captain", "are she and the captain in love")
  ) == [his]
  expect answer("Does she really love him?")
    == ["I didn't see that, but I'll tell you what I did see.", hers]
  expect answer("Does the butler really love her?") == ["I saw nothing of the kind."]
}

test "love is turned around by a passive, and not by the word by" {
  hers = "The heroine is in love with the microphone"
  his = "The captain is in love with the heroine"
  expect answer(each("Does he love her by the end?", "By whom is she loved?")) == [his]
  expect answer(each("Is the microphone loved?", "Has she loved anyone by then?")) == [hers]
  expect answer("Is it true the captain loved her?") == [his]
}

test "whoever was disgusted or bored does the feeling" {
  expect answer("what disgusted the heroine?", "11a 4c 13b")
    == ["The heroine is revolted by the soup"]
  expect answer(each("who revolted him?", "who is disgusted by the heroine?"), "11a 4c 13b")
    == ["The captain is revolted by the heroine"]
  expect answer("what bored the heroine?", "11a 1c") == ["The heroine is bored stiff by the soup"]
  expect answer("who delighted in the soup?", "11a 6b")
    == ["The heroine is delighted with the soup"]
}

test "a form allows for one why at each end, and no more" {
  cut = "11a 4c 13b"
  expect answer("why what disgusted her why", cut) == ["The heroine is revolted by the soup"]
  expect answer(each("why why what disgusted her", "what disgusted her why? why"), cut)
    == ["The captain is revolted by the heroine"]
}

test "the woman he loved is his love, and not hers" {
  line = each(
    "who was the woman he loved?",
    "who was the woman the captain loved?",
    "who was the woman loved by?",
  )
  expect answer(line, "1a 7b 4a") == ["The captain is in love with the heroine"]
  expect answer("was he loved by her?", "1a 7b 4a") == ["The heroine is in love with the captain"]
}

// Puts two names in place of the 1 and the 2 in a form of words.
fn filled_in(form: Str, one: Thing, other: Thing) -> Text {
  form.replace("1", "the {one.name}").replace("2", "the {other.name}")
}

// Her sentence for each love that she believes in, out of those that are wanted.
fn loves(screened: Screening, is_wanted: fn(Verdict) -> Bool) -> List<Text> {
  screened.verdicts()
    .filter(found => found.relation == :loves and is_wanted(found))
    .map(love => "The {love.who.name} is in love with the {love.whom.name}")
}

// She must give just the beliefs that are due, and may deny it only if there are none.
fn is_right(given: [Text], due: [Text]) -> Bool {
  if not due.is_empty() { return given == due }
  given[0] is "I saw nothing of the kind." | "I didn't see that, but I'll tell you what I did see."
}

test "she tells who loves whom, in the active or the passive" (seed: u64) {
  screened = shuffled_bin(seed)
  for one in Thing.all {
    for form in ["who does 1 love", "who is loved by 1", "who has 1 loved by the end"] {
      due = loves(screened, love => love.who == one)
      expect is_right(answer_after(screened, filled_in(form, one, one)), due)
    }

    for form in ["who loves 1", "is 1 loved", "by whom is 1 loved", "who's 1 loved by"] {
      due = loves(screened, love => love.whom == one)
      expect is_right(answer_after(screened, filled_in(form, one, one)), due)
    }

    for other in Thing.all {
      due = loves(screened, love => love.who == one and love.whom == other)
      for form in ["is 1 in love with 2 by now", "has 1 loved 2", "isn't 2 loved dearly by 1"] {
        expect is_right(answer_after(screened, filled_in(form, one, other)), due)
      }
    }
  }
}

test "of two names straight before loved, the second does the loving" (seed: u64) {
  screened = shuffled_bin(seed)
  for lover in Thing.all {
    due = loves(screened, love => love.who == lover)
    for other in Thing.all {
      for form in [
        "who was 2 1 loved",
        "who was 2 {lover.name} loved",
        "who was 2 1 loved by the end",
        "did she and the butler know 2 1 loved",
      ] {
        expect is_right(answer_after(screened, filled_in(form, lover, other)), due)
      }
    }

    // "Her" is no name here, so this is still a passive.
    expect is_right(
      answer_after(screened, "is her {lover.name} loved"),
      loves(screened, love => love.whom == lover),
    )
  }
}

test "what disgusted someone is what they're disgusted by" (ids: List<BeatId>, who: Thing) {
  screened = Screening(strip_of(ids))
  for verb in ["disgusted", "revolted", "bored", "delighted"] {
    for name in ["the {who.name}", "{who.name}", "her", "him", "the vicar"] {
      due = answer_after(screened, "what is {name} {verb} by?")
      for form in ["what #?", "who #?", "why, what #?", "who #? why not"] {
        expect answer_after(screened, form.replace("#", "{verb} {name}")) == due
      }
    }
  }
}

test "a question may name several lovers, or several beloveds" {
  (all_love_soup, hers, his) = (
    "3b 11a 4a 11b 10a",
    "The heroine is in love with the soup",
    "The captain is in love with the soup",
  )
  expect answer("Do the heroine and the captain love the soup?", all_love_soup) == [hers, his]
  expect answer("Does the captain or the butler love her?")
    == ["The captain is in love with the heroine"]
  expect answer("Is there love between the captain and the heroine?")
    == ["The captain is in love with the heroine"]
  expect answer("Does the butler offer soup to the heroine?", "11a 8b 1a")
    == ["The butler offers a second helping to the heroine"]
}

test "she answers for everyone that a question names" (seed: u64) {
  screened = shuffled_bin(seed)
  for at, one in Thing.all {
    for other in Thing.all[..at] {
      pair = [one, other]
      from_them = loves(screened, love => pair.has(love.who))
      to_them = loves(screened, love => pair.has(love.whom))
      between_them = loves(screened, love => pair.has(love.who) and pair.has(love.whom))
      for (form, due) in [
        ("who do 1 and 2 love", from_them),
        ("are 1 and 2 in love with anyone", from_them),
        ("is 1 or 2 in love", from_them),
        ("who is loved by 1 and 2", from_them),
        ("who loves 1 and 2", to_them),
        ("are 1 and 2 loved", to_them),
        ("are 1 and 2 in love", between_them),
        ("why do 1 and 2 love each other", between_them),
        ("is there love between 1 and 2", between_them),
        ("do 1 and 2 love the soup", from_them.filter(love => love.ends_with("the soup"))),
      ] {
        expect is_right(answer_after(screened, filled_in(form, one, other)), due)
      }
    }
  }
}

test "she heard a declaration, whether or not the love took" {
  (scowl, sworn) = ("3b 1a 2d", "The captain swears undying love to the heroine")
  line = each(
    "did he say he loved her?",
    "did he declare his love?",
    "who swears undying love to the heroine?",
    "did he make a declaration of love?",
  )
  expect answer(line, scowl) == [sworn]
  expect answer(line) == [sworn, "The captain is in love with the heroine"]
  expect answer(each("did she say she loved him?", "who loves her?"), scowl)
    == ["I saw nothing of the kind."]
  expect answer("does he love her?", scowl) == ["No, dear."]
}

const forms_of_saying = "say says said saying declare declares declared declaring declaration "
  + "declarations swear swears swore sworn swearing"

// The sentences of her retelling in which someone swears love or is in love, from and to these.
fn loves_and_vows(screened: Screening, from: Str, to: Str) -> List<Text> {
  screened.beliefs
    .map(belief => "{voice.tell(belief).cut('.').0}")
    .filter(told => told.contains(" swears undying love to ") or told.contains(" is in love with "))
    .filter(told => told.starts_with(from) and told.ends_with(to))
}

test "asked about words of love, she gives the declarations and the loves" (seed: u64) {
  screened = shuffled_bin(seed)
  for verb in forms_of_saying.words() {
    expect is_right(answer_after(screened, "who {verb} love"), loves_and_vows(screened, "", ""))
  }

  for one in Thing.all {
    from = "The {one.name} "
    for (form, due) in [
      ("did 1 declare any love", loves_and_vows(screened, from, "")),
      ("who swore love to 1", loves_and_vows(screened, "", " the {one.name}")),
      ("who said that 1 was loved", loves_and_vows(screened, "", " the {one.name}")),
    ] {
      expect is_right(answer_after(screened, filled_in(form, one, one)), due)
    }

    for other in Thing.all {
      due = loves_and_vows(screened, from, " the {other.name}")
      expect is_right(answer_after(screened, filled_in("did 1 say 1 loved 2", one, other)), due)
    }
  }
}

test "each topic has its own beliefs" {
  expect answer("What is she looking at?") == ["The heroine looks at the microphone"]
  expect answer("Does the butler look guilty?") == ["The butler feels guilty about the heroine"]
  expect answer("What did she say?") == ["The heroine says yes to the captain"]
  expect answer("Who stole the ring?") == ["The butler stole the ring from the captain"]
  expect answer("Who is jealous?", "3b 1a 10a 2d") == ["The captain is jealous of the butler"]
  expect answer(each("Are they engaged?", "Would she marry him?"))
    == ["The captain proposes to the heroine", "The captain is going to marry the heroine"]
  expect answer(each("Who had the ring?", "Where's the ring?"), "13a 3a 6a")
    == ["The captain has the ring", "The ring passes from the captain to the heroine"]
  expect answer("Tell me about the soup", "1b 11a 8c 7b") == [
    "There was a heroine, a soup, a butler and a captain",
    "The heroine looks at the soup",
    "The butler is furious with the soup",
  ]
}

test "a roundabout question gets the same answer as a simpler one" {
  (roundabout, simpler) = each(
    ("Does she love her microphone?", "Has she loved the microphone?"),
    ("Does she love him or the microphone?", "Who does she love?"),
    ("Does the butler know who she loves?", "Who does she love?"),
    ("Does she want to marry him?", "Are they engaged?"),
    ("Did he ask her to marry him?", "Are they engaged?"),
    ("What was said to her?", "Who speaks to her?"),
    ("What was said to her by the captain?", "What does he say to her?"),
    ("Is the microphone being looked at?", "Who looks at the microphone?"),
    ("Who's he looked at by?", "Who looks at him?"),
    ("Is she delighted by the microphone?", "How does she feel about the microphone?"),
    ("And does the butler know she is in love?", "Who does she love?"),
    ("What do he and the heroine say to each other?", "What is said between him and her?"),
    ("What did you think?", "What happened?"),
  )
  expect answer(roundabout) == answer(simpler)
}

test "his feelings are the captain's" {
  line = each("what are his feelings?", "who is his love?", "who is his loved one?")
  expect answer(line, "3c 4a") == ["I saw nothing of the kind."]
  expect answer(line, "8a 4a") == ["Whom do you mean by 'his', dear?"]
  expect answer("who is his love?", "1a 7b 4a") == ["The captain is in love with the heroine"]
}

test "his is no name in a form that takes a single one" {
  expect answer("what disgusted his", "11a 4c 13b")[0].starts_with("I didn't see that")
  expect answer("is his sad", "1a 7c") == ["The captain grieves over the heroine"]
}

test "his names nobody after a name, or straight before one" {
  expect answer("does she return his love?", "1a 7b 4a")
    == ["The heroine is in love with the captain"]
  expect answer("where is his ring?", "6a 9b")
    == ["The heroine has the ring", "The ring passes from the heroine to the butler"]
  expect answer("is the vicar his rival?") == ["What vicar? I saw no vicar."]
}

test "his may be the first of two names before loved" {
  expect answer("so his the butler loved by in the story", "1a 7b 8a")
    == ["I saw nothing of the kind."]
  expect answer("so his the butler loved by in the story", "1a 7b 10a")
    == ["The butler is in love with the captain"]
}

type Picks = List<u8> where it.size <= 4

const phrases_for_his = "who,was,by,and,or,between,loved,love,feelings,rival,proposal,said,holding,"
  + "the vicar,the butler,she,her,dog,ring"

test "his stands for the captain's, unless a name comes earlier or straight after it" (
  ids: List<BeatId>,
  earlier: Picks,
  later: Picks,
) {
  screened = Screening(strip_of(ids))
  for opening in 0..=earlier.size {
    before = earlier.first_items(opening).map(pick => phrase(phrases_for_his, pick)).join(" ")
    after = "{later.map(pick => phrase(phrases_for_his, pick)).join(" ")} in the story"
    near = words_of(before) + words_of(after).first_items(1)
    meaning = if near.any(word => nouns.words().has(word)) {
      "their"
    } else if after.starts_with("the butler loved ") {
      "the captain"  // An "'s" would come between the two names before "loved".
    } else {
      "the captain's"
    }

    due = answer_after(screened, "so {before} {meaning} {after}").map(
      line => line.replace("What captain? I saw no captain.", "Whom do you mean by 'his', dear?")
    )
    expect answer_after(screened, "so {before} his {after}") == due
  }
}

test "a leading question gets nothing from footage that was cut" {
  expect answer("Does she love the spaniel?") == ["What spaniel? I saw no spaniel."]
  expect answer("Does she love the dog?") == ["What dog? I saw no dog."]
  expect answer("Did you see a flower?") == ["What flower? I saw no flower."]
  expect answer("Does he love her?", "1a 10a") == ["Whom do you mean by 'he', dear?"]
  expect answer("Did he give her the ring?", "3b 6a")
    == ["I never saw it change hands.", "The heroine has the ring"]
}

test "she saw no such thing as a word that she doesn't know" {
  expect answer("Does she love the vicar?") == ["What vicar? I saw no vicar."]
  expect answer("Did you see a gun?") == ["What gun? I saw no gun."]
  expect answer("Does the vicar love the dog?") == ["What vicar? I saw no vicar."]
  expect answer("Does the dog love the vicar?") == ["What dog? I saw no dog."]
  expect answer("Did he give an usher her ring?") == ["What usher? I saw no usher."]
  expect answer("Does the handsome captain love her?") == answer("Has the captain loved her?")
  expect command.parse("open the door") == :unknown
}

test "a closing why is a word that she doesn't know, if it comes after a, an or the" {
  expect answer(each("who loves the why", "who loves the? why", "does she love a? why not"))
    == ["What why? I saw no why."]
}

const nouns = "heroine she her woman lady girl captain he him hero suitor butler servant spaniel "
  + "dog soup bowl ring rose flower microphone mic mike boom clapperboard clapper slate"

test "she names only what she has seen, or what the editor has just said" (ids: List<BeatId>) {
  screened = Screening(strip_of(ids.first_items(6)))  // A short cut leaves plenty unseen.
  screen = screened.cut.project()
  for noun in nouns.words() {
    for opening in [
      "did you see the", "who loves the", "who has the", "who had the", "who stole the",
    ] {
      for word in words_of(reply_after(screened, "{opening} {noun}").join(" ")) {
        thing = Thing.from_name(word) else continue
        expect word == noun or screen.any(beat => beat.shows(thing))
      }
    }
  }
}

type Letter = u8 where 'a' <= it <= 'z'

test "her reply is the same for a thing that was cut as for one that was never filmed" (
  ids: List<BeatId>,
  letters: List<Letter>,
  other: Thing,
) {
  screened = Screening(strip_of(ids.first_items(6)))
  screen = screened.cut.project()
  stranger = "x{Text.from_chars(letters.map(letter => Char(letter)))}"
  for thing in Thing.all {
    if thing == other or screen.any(beat => beat.shows(thing)) { continue }
    for form in [
      "did you see a #",
      "is an # jealous of 1",
      "does 1 love the #",
      "why isn't the # in love with 1",
      "is the # engaged to 1",
      "won't 1 marry the #",
      "did the # steal the ring",
      "is the # happy",
      "is 1 bored by the #",
      "does the # have the rose",
      "does 1 have the #",
      "who is angry at the #",
      "what is the # holding",
      "why is the # loved by 1",
      "did 1 give the ring to the #",
      "did he give the # her rose",
      "tell me about the # and 1",
      "are the vicar and the # engaged",
      "are the # and the vicar engaged",
    ] {
      line = filled_in(form, other, other)
      given = answer_after(screened, line.replace("#", stranger))
      due = answer_after(screened, line.replace("#", thing.name))
      expect given.size == 1
      expect [given[0].replace(stranger, thing.name)] == due
    }
  }
}

test "a key word, or a word for a part of the film or the cast, is no stranger to her" {
  for word in "end start beginning middle film picture cut shot first last two couple other".words() {
    expect answer("Who does she love in the {word}?") == answer("Who does she love?")
  }

  expect answer("Who loves her {each("the most", "a lot", "a bit")}?") == answer("Who loves her?")
  expect answer("Who is the thief?") == answer("Who stole it?")
  expect answer("Is there a wedding?") == answer("Are they engaged?")
  expect answer("What happens to the hands?") == answer("What changes hands?")
}

test "she denies a handover only if she didn't see it" {
  expect answer("Who had the rose?", "13a 3a 6b")
    == ["The captain has the rose", "The rose passes from the captain to the heroine"]
  expect answer("Who had the ring?", "13a 3a 6b")
    == ["I never saw it change hands.", "The captain has the ring"]
  expect answer("Who had the ring?", "6a 9b-c").last()
    == "The butler stole the ring from the heroine"
}

test "a question about the wedding hears of a refusal or an intruder" {
  expect answer("Are they engaged?", "3c 5a 10b") == [
    "The captain proposes to the heroine",
    "The heroine has turned the captain down",
    "The butler answered the captain's proposal, but it was put to another",
  ]
}

expect command.parse("nice weather") == :unknown

test "a name in curly quotes is still a name" {
  expect reply(["does she love the “captain”?"]).starts_with("\"No, dear.\" 11.")
  expect reply(["has she loved the “captain”?"]).starts_with("\"I didn't see that")
}

test "a question means the same, whatever marks but ? stand between its words" (drawn: Char) {
  for mark in "“”‘()[]*_/-–—…？\u{a0}{drawn}".chars {
    if unicode.is_letter(mark) or mark.is_digit() or mark == '?' { continue }
    for line in ["why does she love the captain", "did you see a dog"] {
      marked = line.replace(" ", "{mark}")
      expect command.parse("{mark}{marked}{mark}") == command.parse(line)
    }
  }
}

const ask_what_i_saw = `"Ask me what I saw, dear, not what I didn't."`

test "she won't be asked what she didn't see" {
  line = each("who does she not love?", "who doesn’t she love?", "what did he never say?")
  expect reply([line]) == ask_what_i_saw
  expect reply([line, "why"]) == ask_what_i_saw
  expect reply(["doesn't she love him?"]) == reply(["does she love him?"])
  expect reply(["why doesn't she love him?"]) == reply(["why does she love him?"])
}

type Wording = asking | denying | neither
type Sentence = List<(Wording, u8)> where it.size <= 8

table phrases(wording: Wording) -> Str {
  :asking  => "who,Whom,WHAT,which,who's,'who'"
  :denying => "not,NEVER,doesn't,isn’t,WON'T,can't,‘not’,'didn't'"
  :neither => "why,does she,love,him,has the ring,the dog,whole,knot,nothing,captain t,'tis,isn'tt"
}

test "she turns away just the questions that ask who or what didn't" (sentence: Sentence) {
  var line = "well", has_asked = false, is_negative = false
  for (wording, pick) in sentence {
    line += " {phrase(phrases(wording), pick)}"
    if wording == :asking { has_asked = true }
    if wording == :denying and has_asked { is_negative = true }
    expect (reply([line]) == ask_what_i_saw) == is_negative
    expect (reply([line, "why"]) == ask_what_i_saw) == is_negative
  }
}

const one_at_a_time = `"One question at a time, dear."`

test "she takes one question at a time" {
  line = each("who does she love? who has the ring?", "who does the vicar not love? and the dog")
  expect reply([line]) == one_at_a_time
  expect reply([line, "why"]) == one_at_a_time
  expect reply(["who does the vicar not love?"]) == ask_what_i_saw
  expect reply(["who does she love??"]) == reply(["who does she love"])
  expect reply(["who does she love? Why?"]) == reply(["why does she love"])
}

test "she turns away just the lines that go on after a question mark" (
  first: Sentence,
  second: Sentence,
) {
  asked = "well {first.map(((wording, pick)) => phrase(phrases(wording), pick)).join(" ")}"
  more = second.map(((wording, pick)) => phrase(phrases(wording), pick)).join(" ")
  for mark in ["?", " ?! ", "??” "] {
    for line in ["{asked}{mark}{more}", "{asked}{mark}{more}{mark}"] {
      if more == "" or more == "why" {
        expect reply([line]) == reply(["{asked} {more}"])
      } else if more is "why not" | "why ‘not’" {
        expect reply([line]) == reply(["{asked} why"])
      } else {
        expect reply([line]) == one_at_a_time
        expect reply([line, "why"]) == one_at_a_time
      }
    }
  }
}

test "why not means why, alone or after a question mark" {
  asked = each("who does she love", "does she love the dog", "who doesn't she love", "hello")
  why_not = each("why not", "Why not?", "why, NOT?!")
  expect reply([why_not]) == reply(["why"])
  expect reply([asked, why_not]) == reply([asked, "why"])
  expect reply(["{asked}? {why_not}"]) == reply(["{asked}? why"])
}

test "anywhere else, the not of why not is a word like any other" {
  expect reply(["who does she love, why not?"]) == ask_what_i_saw
  expect reply(["who does she love? {each("why not him", "not", "why why not")}"]) == one_at_a_time
  expect reply(["why not 3"]).contains("I don't follow")
}
