// Lists footage for the editor.
import ./audience/film { Beat }
import ./footage { BeatId }
import ./notation
import ./page
import ./strip { Strip }

// Says which way a beat reaches: forward for what it's aimed at, or back for what caused it.
fn cue(beat: Beat) -> Text {
  match beat.action {
    none => ""
    some(:look) => "looks ->"
    some(:say(_)) => "speaks ->"
    some(:feel(feeling)) => "<- {feeling.name}"
    some(:answer(_)) => "<- answers"
  }
}

pub fn beat_line(id: BeatId, mark: Str = " ") -> Text {
  entry = footage.entries[id]
  label = entry.label().pad_start(4)
  "  {mark}{label}  {entry.description.pad_end(50)}{cue(entry.beat)}".trim_end()
}

pub fn bin(in_use: Strip) -> List<Text> {
  var lines = List<Text>()
  for index, title in footage.shot_titles {
    lines.push("Shot {index + 1}: {title}")
    for id in footage.beats_of(index + 1) {
      lines.push(beat_line(id, if in_use.ids.has(id) { "*" } else { " " }))
    }
  }

  lines
}

pub fn summary(scene: Strip) -> List<Text> {
  if scene.ids.is_empty() { return ["Your cut is empty."] }
  length = scene.ids.size.with_noun("beat", "beats")
  page.paragraph(notation.format(scene.ids), "Your cut ({length}): ")
}

pub fn cut(scene: Strip) -> List<Text> { summary(scene) + scene.ids.map(id => beat_line(id)) }

test "the bin lists every beat under its shot, within a terminal's width" {
  var in_use = Strip()
  _ = in_use.push(1)
  lines = bin(in_use)
  expect lines.size == footage.shot_titles.size + footage.entries.size
  expect lines.all(line => line.size < 80)
  expect lines.filter(line => line.contains("*"))
    == ["  *  1b  She lifts her eyes.                               looks ->"]
}

test "a cue points forward from a look or a line, and back from a feeling or an answer" {
  actions: List<film.Action> = [:look, :say(:marry_me), :feel(:joy), :answer(:no)]
  expect actions.map(action => cue(Beat { subject: :butler, action }))
    == ["looks ->", "speaks ->", "<- joy", "<- answers"]
}
