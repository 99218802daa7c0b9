// Runs a cut for the viewer, and sets what she says beside the editor's names for the shots.
import ./audience/answering
import ./audience/question { Question }
import ./audience/story
import ./audience/viewer { Belief }
import ./audience/voice
import ./audience/watching { Idea, Impression }
import ./footage { BeatId }
import ./listing
import ./notation { Name, is_named }
import ./page { paragraph }
import ./query { Query }
import ./strip { Strip }

pub type Screening { pub readonly cut: Strip, pub readonly beliefs: List<Belief> }
  claim @beliefs == viewer.beliefs_from(@cut.project())
  claim every belief in @beliefs { viewer.is_founded(belief, @cut.project()) }

// Whether this is one of the beats that gave her an impression on which the belief rests.
spec fn is_cause(id: BeatId, belief: Belief, cut: Strip) -> Bool {
  belief.grounds().any(seen => cut.ids.get(seen.earlier) == id or cut.ids.get(seen.later) == id)
}

// Whether the belief's brackets have a beat of this footage. `report` prints just its causes.
spec fn cites(belief: Belief, name: Name, cut: Strip) -> Bool {
  cut.ids.any(id => is_named(id, name) and is_cause(id, belief, cut))
}

pub fn Screening.new(take cut: Strip) -> Screening {
  claim result.cut == old cut

  beliefs = viewer.beliefs_from(cut.project())
  Screening { cut, beliefs }
}

pub fn Screening.ideas(self) -> List<Idea> { @beliefs.filter_map(belief => belief.idea()) }

pub fn Screening.verdicts(self) -> List<story.Verdict> {
  @beliefs.filter_map(belief => belief.verdict())
}

fn Screening.sources(self, belief: Belief) -> List<BeatId> {
  claim result == @cut.ids.filter(id => is_cause(id, belief, @cut))

  var ids = List<BeatId>()
  for at, id in @cut.ids {
    if belief.cites(at) { ids.push(id) }
  }

  ids
}

// Every belief is printed through here, so that each has its number and its shots.
pub fn Screening.report(self, index: Size) -> List<Text> {
  require index < @beliefs.size
  spec causes = @cut.ids.filter(id => is_cause(id, @beliefs[index], @cut))
  claim causes.size > 0
  claim result == page.cited(voice.tell(@beliefs[index]), notation.format(causes), marker(index))

  belief = @beliefs[index]
  page.cited(voice.tell(belief), notation.format(@sources(belief)), marker(index))
}

fn marker(index: Size) -> Text { "{index + 1}. ".pad_start(5) }

fn Screening.report_where(self, is_wanted: fn(Belief) -> Bool) -> List<Text> {
  var lines = List<Text>()
  for index, belief in @beliefs {
    if is_wanted(belief) { lines += @report(index) }
  }

  lines
}

pub fn Screening.retell(self) -> List<Text> {
  if @beliefs.is_empty() { return [voice.say(:empty_screen)] }
  events = @report_where(belief => belief is not :conclusion(_))
  conclusions = @report_where(belief => belief is :conclusion(_))
  upshot = voice.say(if conclusions.is_empty() { :no_conclusions } else { :before_conclusions })
  var lines: List<Text> = [voice.say(:before_events)]
  lines + events + [upshot] + conclusions
}

pub fn Screening.reply(self, asked: Query, wants_reasons: Bool) -> List<Text> {
  claim if asked is :footage(name) { result == @reply_on_footage(name, wants_reasons) }

  match asked {
    :story(question) => @reply_on_story(question, wants_reasons)
    :footage(name) => @reply_on_footage(name, wants_reasons)
  }
}

fn Screening.reply_on_story(self, asked: Question, wants_reasons: Bool) -> List<Text> {
  answer = answering.answer_to(asked, @beliefs, wants_reasons)
  var lines = List<Text>()
  if answer.remark is some(remark) { lines.push(voice.say(remark)) }
  for index in answer.beliefs {
    lines += if wants_reasons and answer.closing is none { @explain(index) } else { @report(index) }
    if answer.closing is some(:sum(_)) { lines.push("     {voice.tell_count(@beliefs[index])}") }
  }

  if answer.closing is some(closing) { lines.push(voice.close(closing)) }
  lines
}

// She looks for the name in the cut and never in the bin, so she can't recall what she didn't see.
fn Screening.reply_on_footage(self, name: Name, wants_reasons: Bool) -> List<Text> {
  // She gives just the beliefs whose brackets cite the footage, each once and in order.
  spec named = @cut.ids.filter(id => is_named(id, name))
  spec due = range_list(0, @beliefs.size).filter(index => cites(@beliefs[index], name, @cut))
  claim result == match (wants_reasons, due.is_empty()) {
    (false, false) => named.map(id => listing.beat_line(id)) + due.flat_map(index => @report(index))
    (false, true) => named.map(id => listing.beat_line(id)) + [voice.say(:made_nothing)]
    (true, false) => due.flat_map(index => @explain(index))
    (true, true) => [voice.say(:made_nothing)]
  }

  // Footage that isn't in the cut gets nothing out of her, whether or not it was ever filmed.
  claim before listing.beat_line(id, _) { @cut.ids.has(id) }
  claim if not @cut.ids.any(id => is_named(id, name)) { result == [voice.say(:made_nothing)] }

  citing = @beliefs_citing(name)
  prove citing == due
  recalled = if wants_reasons { [] } else { @recall(name) }
  if citing.is_empty() { return recalled + [voice.say(:made_nothing)] }
  recalled + citing.flat_map(index => if wants_reasons { @explain(index) } else { @report(index) })
}

fn Screening.beliefs_citing(self, name: Name) -> List<Size> {
  claim result == range_list(0, @beliefs.size).filter(index => cites(@beliefs[index], name, @cut))

  viewer.positions_where(@beliefs, belief => @is_citing(belief, name))
}

fn Screening.is_citing(self, belief: Belief, name: Name) -> Bool {
  claim result == cites(belief, name, @cut)

  @sources(belief).any(id => name.covers(id))
}

fn Screening.recall(self, name: Name) -> List<Text> {
  claim result == @cut.ids.filter(id => is_named(id, name)).map(id => listing.beat_line(id))

  @cut.ids.filter(id => name.covers(id)).map(id => listing.beat_line(id))
}

// Explains the belief that the editor chose by its number, counting from 1.
pub fn Screening.why(self, chosen: Int?) -> List<Text> {
  count = @beliefs.size
  if count == 0 { return @retell() }
  if chosen is some(number) and 1 <= number <= count { return @explain(number - 1) }
  ["{voice.say(:which_belief)} Give the number of one of her beliefs, from 1 to {count}."]
}

pub fn Screening.explain(self, index: Size) -> List<Text> {
  require index < @beliefs.size

  // She lists every beat that caused the belief, and no other.
  claim before listing.beat_line(id, _) { is_cause(id, @beliefs[index], @cut) }
  claim every id in @cut.ids {
    if is_cause(id, @beliefs[index], @cut) { result.has(listing.beat_line(id, "   ")) }
  }

  claim @report(index).is_prefix_of(result)

  belief = @beliefs[index]
  var lines = @report(index)
  if belief is :conclusion(found) {
    lines += paragraph(voice.reason_for_relation(found.verdict.relation), "     ")
  }

  for seen in belief.grounds() {
    lines += @exhibit(seen, voice.tell_ground(seen.idea, belief))
  }

  lines
}

fn Screening.exhibit(self, seen: Impression, remark: Str) -> List<Text> {
  require seen.earlier < @cut.ids.size, seen.later < @cut.ids.size
  claim result.has(listing.beat_line(@cut.ids[seen.earlier], "   "))
  claim result.has(listing.beat_line(@cut.ids[seen.later], "   "))

  var lines = paragraph(remark, "   - ")
  lines.push(listing.beat_line(@cut.ids[seen.earlier], "   "))
  if seen.later != seen.earlier { lines.push(listing.beat_line(@cut.ids[seen.later], "   ")) }
  lines
}
