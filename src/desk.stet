// The editor's progress through the studio's jobs.
import ./jobs
import ./page { paragraph }
import ./screening { Screening }

type JobIndex = Int where 0 <= it < jobs.all.size

pub type Desk { current: JobIndex = 0, done: Set<JobIndex> = Set() }

pub fn Desk.new() -> Desk { Desk {} }

pub fn Desk.memo(self) -> List<Text> {
  job = jobs.all[@current]
  paragraph("JOB {@current + 1} OF {jobs.all.size}, from {job.from}:\n\"{job.memo}\"")
    + job.needs.flat_map(need => paragraph(need.wording(), "  - "))
}

pub fn Desk.hint(self) -> List<Text> {
  paragraph("The projectionist coughs. \"{jobs.all[@current].hint}\"")
}

pub fn Desk.list(self) -> List<Text> {
  var lines = List<Text>()
  for index, job in jobs.all {
    pointer = if index == @current { "  (on your desk)" } else { "" }
    lines.push("{tick_box(@done.has(index))}job {index + 1}, from {job.from}{pointer}")
  }

  lines
}

pub fn Desk.take_up(edit self, number: Int) -> List<Text> {
  if not (1 <= number <= jobs.all.size) { return ["The jobs run from 1 to {jobs.all.size}."] }
  @current = number - 1
  @memo()
}

// Marks a screening against the current job. The first time that it passes, the next job comes up.
pub fn Desk.review(edit self, screened: Screening) -> List<Text> {
  job = jobs.all[@current]
  marks = paragraph("For {job.from}:")
    + job.needs.flat_map(need => paragraph(need.wording(), tick_box(need.is_met_by(screened))))
  if @done.has(@current) or not job.is_done_by(screened) { return marks }

  @done.add(@current)
  marks + [""] + paragraph("PRINT IT! {job.thanks}") + [""] + @move_on()
}

fn Desk.move_on(edit self) -> List<Text> {
  for index in 0..jobs.all.size {
    if not @done.has(index) { return @take_up(index + 1) }
  }

  paragraph(
    "THE END. That's {jobs.all.size} pictures out of one ruined evening, and the cast gets the "
      + "notices for all of them. Mrs. Pym rolls up her knitting. \"Such range, that girl,\" she "
      + "says. \"And you'd swear it was the same face every time.\"\n\nThe bench is yours for as "
      + "long as you like."
  )
}

fn tick_box(is_ticked: Bool) -> Str {
  if is_ticked { "  [x] " } else { "  [ ] " }
}
