// Holds her straight answers, and what she makes of footage, to a slow model that knows only the
// printed words of her retelling and of the cut.
import random
import ./audience/film { Prop, Thing }
import ./footage
import ./helpers { named, reply_after, shuffled, solutions, strip_of, whole_bin }
import ./listing
import ./screening { Screening }

// One numbered belief of the retelling. `words` is its text on one line, without the number.
data Told { number: Int, words: Text, lines: List<Text> }

data Model { screened: Screening, told: List<Told> }

fn Model.new(take screened: Screening) -> Model {
  var told = List<Told>()
  for line in screened.retell().filter(line => not line.starts_with("\"")) {
    if line[..3].trim().to_int() is some(number) {
      told.push(Told { number, words: line[5..], lines: [line] })
    } else {
      edit last = told[told.size - 1]
      last.words.add(line[4..])
      last.lines.push(line)
    }
  }

  Model { screened, told }
}

// Everything in the first sentence, "There was a captain, a ring and a heroine."
fn Model.cast(self) -> List<Text> {
  Thing.all
    .filter(thing => @told.first_items(1).any(one => one.words.contains(" a {thing.name}")))
    .map(thing => "{thing.name}")
}

fn Told.opens(self, openings: [Text]) -> Bool { openings.any(start => @words.starts_with(start)) }

fn Model.find(self, openings: [Text]) -> List<Told> { @told.filter(one => one.opens(openings)) }

fn Model.explained(self, told: [Told]) -> List<Text> {
  told.flat_map(one => @screened.why(one.number))
}

fn printed(told: [Told]) -> List<Text> { told.flat_map(one => one.lines) }

fn said(words: Str) -> List<Text> { ["\"{words}\""] }

fn Model.check(self, line: Str, support: [Told], instead: [Told], why_not: [Text]) {
  if support.is_empty() {
    expect reply_after(@screened, line) == said("No, dear.") + printed(instead)
    expect reply_after(@screened, "why {line}") == why_not
  } else {
    expect reply_after(@screened, line) == said("Yes, dear.") + printed(support)
    expect reply_after(@screened, "why {line}") == @explained(support)
  }
}

fn Model.check_list(self, line: Str, support: [Told], denial: Str) {
  expect reply_after(@screened, line)
    == if support.is_empty() { said(denial) } else { printed(support) }
  expect reply_after(@screened, "{line}? why")
    == if support.is_empty() { said(denial) } else { @explained(support) }
}

table Mood  | verb: Str {
  happy     | "is delighted with"
  sad       | "grieves over"
  angry     | "is furious with"
  bored     | "is bored stiff by"
  disgusted | "is revolted by"
  guilty    | "feels guilty about"
}

const counts: List<(Text, Int)> = [
  ("longs for", 3),
  ("swears undying love to", 3),
  ("is delighted with", 2),
  ("proposes to", 2),
  ("says yes to", 2),
  ("looks at", 1),
  ("grieves over", 1),
  ("asks to be carried by", 1),
  ("is bored stiff by", -2),
  ("is revolted by", -3),
  ("is furious with", -3),
  ("says no to", -3),
]

// Each way that she has of saying that a prop goes from `a` to `b`.
fn moves(a: Str, prop: Str, b: Str) -> List<Text> {
  [
    "The {prop} passes from the {a} to the {b}",
    "The {a} drops the {prop} in the {b}",
    "The {b} fishes the {prop} out of the {a}",
  ]
}

fn Model.moves_to(self, holder: Str, prop: Str) -> List<Text> {
  @cast().flat_map(giver => moves(giver, prop, holder))
}

fn Model.arrivals(self, holder: Str, prop: Str) -> List<Text> {
  @moves_to(holder, prop) + ["The {holder} has the {prop}"]
}

fn Model.route(self, prop: Str) -> List<Told> {
  @find(@cast().flat_map(holder => @arrivals(holder, prop)))
}

fn Model.holding(self, holder: Str, prop: Str) -> List<Told> {
  @route(prop).last_items(1).filter(last => last.opens(@arrivals(holder, prop)))
}

fn Model.check_love(self, a: Str, b: Str) {
  var signs = List<Text>(), sum = 0
  for one in @told {
    count = counts.sum(((verb, n)) => if one.opens(["The {a} {verb} the {b}"]) { n } else { 0 })
      + if one.opens(moves(a, "rose", b)) { 2 } else { 0 }
    if count != 0 { signs += one.lines + ["     Counts {count}."] }
    sum += count
  }

  love = @find(["The {a} is in love with the {b}"])
  expect love.is_empty() == (sum < 3)
  why_not = signs + said("That makes {sum}, and love takes 3.")
  @check("does {a} love {b}", love, @find(["The {a} is in love"]), why_not)
}

fn Model.check_jealousy(self, a: Str, b: Str) {
  listed = @find(["The {a} is furious with the {b}", "The {a} is in love"])
  why_not = printed(listed) + said("It takes a glare at a rival.")
  @check("is {a} jealous of {b}", @find(["The {a} is jealous of the {b}"]), [], why_not)
}

fn toward_a_wedding(a: Str, b: Str) -> List<Text> {
  var openings: List<Text> = ["The {a} proposes"]
  for verb in "says yes to,says no to,is in love with,has turned,answered,is jealous of".split(
    ','
  ) {
    openings.push("The {a} {verb} the {b}")
  }

  openings + ["The {a} stole the ring from the {b}"]
}

fn Model.check_engagement(self, a: Str, b: Str) {
  last_move =
    @route("ring").last_items(1).filter(one => one.opens(moves(a, "ring", b) + moves(b, "ring", a)))
  openings = toward_a_wedding(a, b) + toward_a_wedding(b, a)
  why_not = printed(@told.filter(one => one.opens(openings) or last_move.has(one)))
    + said("It takes a proposal and a yes, or a ring between two people in love.")
  wedding = @find(["The {a} is going to marry the {b}", "The {b} is going to marry the {a}"])
  @check("will {a} marry {b}", wedding, [], why_not)
}

fn Model.check_theft(self, a: Str) {
  why_not = printed(@find(@moves_to(a, "ring") + ["The {a} feels guilty"]))
    + said("It takes a change of hands, and then a guilty face.")
  @check("did {a} steal the ring", @find(["The {a} stole"]), [], why_not)
}

// With no `b`, the feeling may be about anything.
fn Model.check_mood(self, mood: Mood, b: Str?) {
  (tail, cause) = if b is some(name) { (" about {name}", " the {name}") } else { ("", "") }
  for a in @cast() {
    face = @find(Mood.all.map(other => "The {a} {other.verb}") + ["The {a} longs for"])
    why_not = printed(face) + said("That's all I saw in that face.")
    @check("is {a} {mood.name}{tail}", @find(["The {a} {mood.verb}{cause}"]), [], why_not)
  }

  everyone = @find(@cast().map(a => "The {a} {mood.verb}{cause}"))
  @check_list("who is {mood.name}{tail}", everyone, "Nobody, dear.")
}

fn Model.check_prop(self, prop: Str) {
  route = @route(prop)
  why_not = printed(route) + said("I go by where I saw it last.")
  for a in @cast() {
    @check("does {a} have the {prop}", @holding(a, prop), route.last_items(1), why_not)
  }

  @check_list("who has the {prop}", route.last_items(1), "Nobody, dear.")
}

// Asks every plain question about all that she has seen.
fn Model.check_all(self) {
  cast = @cast()
  for a in cast {
    for b in cast {
      @check_love(a, b)
      @check_jealousy(a, b)
      @check_engagement(a, b)
    }

    for mood in Mood.all { @check_mood(mood, a) }
    if cast.has("ring") { @check_theft(a) }
    held = (@holding(a, "ring") + @holding(a, "rose")).sorted_by(one => one.number)
    @check_list("what is {a} holding", held, "Nothing, dear.")
  }

  for mood in Mood.all { @check_mood(mood, none) }
  for prop in Prop.all {
    if cast.has("{prop.name}") { @check_prop(prop.name) }
  }
}

test "her straight answers agree with her retelling of each job's cut" {
  Model(Screening(named(each(solutions)))).check_all()
}

// Any number of beats, in any order.
fn drawn_cut(seed: u64) -> Screening {
  var rng = random.new(seed)
  ids = shuffled(whole_bin, edit rng)
  Screening(strip_of(ids.first_items(rng.below(ids.size + 1))))
}

test "her straight answers agree with her retelling of any cut" (seed: u64) {
  Model(drawn_cut(seed)).check_all()
}

test "asked what several are holding, she gives what she would for each" (
  seed: u64,
  first: Thing,
  more: List<Thing>,
  last: Thing,
) {
  model = Model(drawn_cut(seed))
  names = ([first] + more + [last]).map(thing => "{thing.name}")
  held = names.flat_map(name => model.holding(name, "ring") + model.holding(name, "rose"))
  support = model.told.filter(one => held.has(one))
  for list in [
    names.join(" and "),
    "the {names.join(" or the ")}",
    "the {names[..names.size - 1].join(", the ")} and {last.name}",
  ] {
    for line in ["what are {list} holding", "what is {list} holding"] {
      if names.first_where(name => not model.cast().has(name)) is some(unseen) {
        expect reply_after(model.screened, line) == said("What {unseen}? I saw no {unseen}.")
      } else {
        model.check_list(line, support, "Nothing, dear.")
      }
    }
  }
}

// One letter more than the longest shot has.
const letters = "abcde"

// Each beat in the belief's brackets, with 3a-c written out as 3a, 3b and 3c.
fn Told.cited(self) -> List<Text> {
  var beats = List<Text>()
  for run in (@words.cut('[').1 else panic("no brackets")).trim_suffix("]").words() {
    (first, last) = (run.cut('-').0.last_bytes(1), run.last_bytes(1))
    shot = run.cut('-').0.trim_suffix(first)
    for letter in letters.chars {
      if first <= "{letter}" <= last { beats.push("{shot}{letter}") }
    }
  }

  beats
}

fn Model.check_footage(self, name: Str, beats: [Text]) {
  recalled = listing.cut(@screened.cut)
    .filter(line => beats.any(beat => line.starts_with("{beat.pad_start(7)}  ")))
  citing = @told.filter(one => one.cited().any(beat => beats.has(beat)))
  remark = if citing.is_empty() { said("I made nothing of it, dear.") } else { [] }
  expect reply_after(@screened, "what about {name}?") == recalled + printed(citing) + remark
  expect reply_after(@screened, "what about {name}? why") == @explained(citing) + remark
}

// Asks about the shot and each beat and run in it, whether it's in the cut, cut or never filmed.
fn Model.check_shot(self, shot: Int) {
  beats = letters.chars.map(letter => "{shot}{letter}")
  @check_footage("{shot}", beats)
  for first, beat in beats {
    @check_footage(beat, [beat])
    for last in first..beats.size {
      @check_footage("{beat}-{beats[last]}", beats[first..last + 1])
    }
  }
}

test "asked about footage, she gives a belief just when its brackets cite it" (seed: u64) {
  model = Model(drawn_cut(seed))
  for shot in 1..=footage.shot_titles.size + 1 { model.check_shot(shot) }
}
