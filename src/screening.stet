// Runs a cut for the viewer, and sets what she says beside the editor's names for the shots.
import ./audience/story
import ./audience/viewer { Belief }
import ./audience/voice
import ./audience/watching { Idea, Impression }
import ./footage { BeatId }
import ./listing
import ./notation
import ./page { paragraph }
import ./strip { Strip }

pub type Screening { pub readonly cut: Strip, pub readonly beliefs: List<Belief> }

pub fn Screening.new(take cut: Strip) -> Screening {
  claim result.cut == old cut
  claim every belief in result.beliefs { viewer.is_founded(belief, result.cut.project()) }

  beliefs = viewer.beliefs_from(cut.project())
  Screening { cut, beliefs }
}

pub fn Screening.ideas(self) -> List<Idea> {
  @beliefs.filter_map(belief => if belief is :event(seen) { some(seen.idea) } else { none })
}

pub fn Screening.verdicts(self) -> List<story.Verdict> {
  @beliefs.filter_map(belief => if belief is :conclusion(found) {
    some(found.verdict)
  } else {
    none
  })
}

fn Screening.sources(self, belief: Belief) -> List<BeatId> {
  var ids = List<BeatId>()
  for at, id in @cut.ids {
    if belief.cites(at) { ids.push(id) }
  }

  ids
}

// Every belief is printed through here, so that each has its number and its shots.
pub fn Screening.report(self, index: Size) -> List<Text> {
  require index < @beliefs.size

  belief = @beliefs[index]
  page.cited(voice.tell(belief), notation.format(@sources(belief)), "{index + 1}. ".pad_start(5))
}

fn Screening.report_where(self, is_wanted: fn(Belief) -> Bool) -> List<Text> {
  var lines = List<Text>()
  for index, belief in @beliefs {
    if is_wanted(belief) { lines += @report(index) }
  }

  lines
}

pub fn Screening.retell(self) -> List<Text> {
  if @beliefs.is_empty() { return ["\"Has it started, dear?\""] }
  events = @report_where(belief => belief is not :conclusion(_))
  conclusions = @report_where(belief => belief is :conclusion(_))
  upshot = if conclusions.is_empty() {
    "\"I couldn't tell you who loves whom. Is it French?\""
  } else {
    "\"So it's perfectly obvious.\""
  }

  var lines: List<Text> = ["\"Now, let me see.\""]
  lines + events + ["{upshot}"] + conclusions
}

pub fn Screening.explain(self, index: Size) -> List<Text> {
  require index < @beliefs.size

  var lines = @report(index)
  match @beliefs[index] {
    :event(seen) => lines += @exhibit(seen, voice.reason_for_idea(seen.idea))
    :cast(entrances) => for seen in entrances {
      lines += @exhibit(seen, voice.tell_idea(seen.idea))
    }
    :conclusion(conclusion) => {
      lines += paragraph(voice.reason_for_relation(conclusion.verdict.relation), "     ")
      for seen in conclusion.grounds {
        doubt = if story.warmth(seen.idea) < 0 and conclusion.verdict.relation == :loves {
          " That did give me pause."
        } else {
          ""
        }

        lines += @exhibit(
          seen,
          "{voice.tell_idea(seen.idea)} {voice.reason_for_idea(seen.idea)}{doubt}",
        )
      }
    }
  }

  lines
}

fn Screening.exhibit(self, seen: Impression, remark: Str) -> List<Text> {
  var lines = paragraph(remark, "   - ")
  lines.push(listing.beat_line(@cut.ids[seen.earlier], "   "))
  if seen.later != seen.earlier { lines.push(listing.beat_line(@cut.ids[seen.later], "   ")) }
  lines
}
