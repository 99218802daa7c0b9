// Lists footage for the editor.
import ./film { Beat }
import ./footage { BeatId }

// Says which way a beat reaches: forward for what it's aimed at, or back for what caused it.
fn cue(beat: Beat) -> Text {
  match beat.action {
    none => ""
    some(:look) => "looks ->"
    some(:say(_)) => "speaks ->"
    some(:feel(feeling)) => "<- {feeling.name}"
    some(:answer(_)) => "<- answers"
  }
}

pub fn beat_line(id: BeatId) -> Text {
  entry = footage.entries[id]
  "{entry.label().pad_start(6)}  {entry.description.pad_end(50)}{cue(entry.beat)}".trim_end()
}

pub fn bin() -> List<Text> {
  var lines = List<Text>()
  for index, title in footage.shot_titles {
    lines.push("Shot {index + 1}: {title}")
    for id in footage.beats_of(index + 1) { lines.push(beat_line(id)) }
  }

  lines
}

test "the bin lists every beat under its shot, within a terminal's width" {
  expect bin().size == footage.shot_titles.size + footage.entries.size
  expect bin().all(line => line.size < 80)
  expect bin()[2] == "    1b  She lifts her eyes.                               looks ->"
}
