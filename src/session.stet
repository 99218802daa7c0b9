// One sitting at the editing bench: takes a line, and returns the lines to print.
import ./audience/reading/words { words_of }
import ./audience/voice
import ./command { Command, Edit }
import ./desk { Desk }
import ./footage { BeatId }
import ./listing
import ./notation
import ./page { paragraph }
import ./query { Query }
import ./screening { Screening }
import ./strip { Refusal, Strip }

pub const rough_cut = "1a 3a-b 1b 3c 4a-b 9b 6a"
const lights_up = "The lights come up. Mrs. Pym puts down her knitting."

const help = """
  Footage is named by shot (3), by beat (3b) or by a run of beats (3a-c).

    bin                  list all the footage; * marks what's in your cut
    bin 3 4              list just those shots
    cut                  list your cut
    add 7b               splice footage in at the end
    add 7b after 4a      ...or after, before, first, last
    move 3 first         like add, but only the beats that are in your cut
    drop 9b              take footage out
    trim 3b-c            keep only this much of shot 3
    order 1b 3 4a-b      replace the whole cut (clear empties it)
    undo                 take back an edit
    screen               run your cut for Mrs. Pym, the test viewer
    why 4                have her show what caused her belief number 4
    job, jobs, job 3     reread your job, list them all, or take up another
    hint                 ask the projectionist
    quit                 go home

  Or ask her about your cut, and follow up with why:

    who loves whom?                  how does the heroine feel about the soup?
    are they engaged?                what is the captain looking at?
    where is the ring?               did you see a microphone?

  These plain questions get a straight answer. A and B are single names. Put
  why in front, or follow up with why or why not, to hear her reasons.

    does A love B?                   is A in love with B?
    is A jealous of B?               did A steal the ring?
    is A engaged to B?               are A and B engaged?
    will A marry B?                  is A going to marry B?
    is A sad? is A sad about B?      who is sad? who is sad about B?
    does A have the ring?            who has the ring?
    what is A holding?               what are A and B holding?

  For sad, you may say happy, angry, bored, disgusted or guilty, and for about,
  with, at or by. She'll say who has the rose, too.

  Before you drop a shot, a beat or a run, ask what it's doing for you. Follow
  up with why, or just type why 3c or why 3a-b, to hear her reasons.

    what about 3c?                   what did you see in shot 4?
    what did you make of 3a-b?
  """

pub type Session {
  cut: Strip,
  earlier_cuts: List<Strip> = [],
  desk: Desk = Desk(),
  last_question: Query? = none,  // What a bare "why" follows up.
  pub readonly is_over: Bool = false,
}

pub fn Session.new() -> Session {
  cut = notation.parse(words_of(rough_cut)) catch _ { panic("the rough cut is misspelled") }
  Session { cut }
}

pub fn Session.opening(self) -> List<Text> {
  paragraph(
    "SAVING THE LOVE SCENE\n\n\"Moonlight at Merrow\" opens on Friday. The cast has gone to "
      + "Portugal, the set is firewood, and the only good take of the proposal has a microphone "
      + "dangling in it. You are the editor.\n\nMrs. Pym, the test viewer, hasn't read the "
      + "script. She assumes that people look at and speak to whatever comes next (->), and react "
      + "to whatever came before (<-)."
  )
    + [""]
    + listing.cut(@cut)
    + [""]
    + @desk.memo()
    + ["", "Type screen to try it on her, bin for more footage, or help for the commands."]
}

spec fn has_same_cuts(one: Session, other: Session) -> Bool {
  one.cut == other.cut and one.earlier_cuts == other.earlier_cuts
}

pub fn Session.respond(edit self, line: Str) -> List<Text> {
  // What she says depends on the cut as it stands, and never on how it was reached.
  spec seen = Screening(old @cut)
  claim if command.parse(line) returns meant {
    match (meant, old @last_question) {
      (:ask(asked, wants_reasons), _) => result == seen.reply(asked, wants_reasons)
      (:why(none), some(asked)) => result == seen.reply(asked, true)
      (:why(number), _) => result == seen.why(number)
      (:screen, _) => (paragraph(lights_up) + seen.retell()).is_prefix_of(result)
      else => true
    }
  }

  // All that she keeps is the editor's last question, which no footage can get into.
  claim if command.parse(line) returns meant {
    @last_question == match meant {
      :ask(asked, _) => some(asked)
      :screen => none
      else => old @last_question
    }
  } else {
    @last_question == old @last_question
  }

  // Only an edit or an undo changes the cut. An edit that's refused isn't even there to undo.
  claim if command.parse(line) returns meant {
    match meant {
      :change(change) => if edited(old @cut, change) returns cut and cut != old @cut {
        @cut == cut and @earlier_cuts == old @earlier_cuts + [old @cut]
      } else {
        has_same_cuts(self, old self)
      }
      :undo if not (old @earlier_cuts).is_empty() => @earlier_cuts + [@cut] == old @earlier_cuts
      else => has_same_cuts(self, old self)
    }
  } else {
    has_same_cuts(self, old self)
  }

  // A move never changes which beats are in the cut.
  claim if words_of(line) is ["move", ..] {
    every id: BeatId { @cut.ids.has(id) == (old @cut).ids.has(id) }
  }

  meant = command.parse(line) catch mistake { return paragraph(mistake.message()) }
  @obey(meant)
}

fn Session.obey(edit self, meant: Command) -> List<Text> {
  match meant {
    :change(change) => @apply(change)
    :undo => @undo()
    :screen => @screen()
    :why(number) => @why(number)
    :ask(asked, wants_reasons) => @ask(asked, wants_reasons)
    :job(none) => @desk.memo()
    :job(some(number)) => @desk.take_up(number)
    :show_jobs => @desk.list()
    :hint => @desk.hint()
    :show_bin => listing.bin(@cut)
    :show(piece) => piece.ids.map(id => listing.beat_line(id))
    :show_cut => listing.cut(@cut)
    :help => help.lines().map(line => "{line}")
    :nothing => []
    :unknown => ["{voice.say(:not_followed)} Type help for the commands, and some questions."]
    :quit => {
      @is_over = true
      ["You switch off the lamp."]
    }
  }
}

fn Session.screen(edit self) -> List<Text> {
  @last_question = none
  screening = Screening(@cut)
  paragraph(lights_up) + screening.retell() + [""] + @desk.review(screening)
}

// No screening is kept from one line to the next, so she can't remember an earlier cut.
fn Session.ask(edit self, asked: Query, wants_reasons: Bool) -> List<Text> {
  @last_question = asked
  Screening(@cut).reply(asked, wants_reasons)
}

fn Session.why(edit self, number: Int?) -> List<Text> {
  if number is none and @last_question is some(asked) { return @ask(asked, true) }
  Screening(@cut).why(number)
}

fn Session.apply(edit self, change: Edit) -> List<Text> {
  cut = edited(@cut, change) catch refusal { return paragraph(explanation(refusal)) }
  if cut.ids == @cut.ids { return ["That leaves the cut as it was."] }
  @earlier_cuts.push(@cut)
  @load(cut)
}

fn Session.undo(edit self) -> List<Text> {
  cut = @earlier_cuts.pop() else return ["There's nothing to undo."]
  @load(cut)
}

fn Session.load(edit self, take cut: Strip) -> List<Text> {
  @cut = cut
  listing.summary(@cut)
}

fn edited(take cut: Strip, change: Edit) -> Strip {
  // The footage that wasn't named is all still there, in its order.
  claim if succeeds {
    match change {
      :splice(piece, _) | :move(piece, _) => result.ids.filter(id => not piece.ids.has(id))
        == (old cut).ids.filter(id => not piece.ids.has(id))
      :remove(piece) => result.ids == (old cut).ids.filter(id => not piece.ids.has(id))
      :trim(piece) => result.ids == (old cut).ids.filter(id => strip.survives_trim(id, piece))
      :replace(piece) => result == piece
    }
  }

  match change {
    :splice(piece, spot) => cut.splice(piece, spot)
    :move(piece, spot) => cut.move(piece, spot)
    :remove(piece) => cut.remove(piece)
    :trim(piece) => cut.trim_to(piece)
    :replace(piece) => cut = piece
  }

  cut
}

table explanation(refusal: Refusal) -> Str {
  :none_here    => "That footage isn't in your cut."
  :not_all_here => "Not all of that is in your cut. A trim only shortens: use add to put beats back."
  :no_anchor    => "To splice before or after something, name other footage that's in your cut."
}
