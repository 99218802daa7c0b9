// Lays prose out for a terminal.
import unicode/wrapping

const width = 78

// Wraps `text`. The first line starts with `marker`, and the others are indented to match.
pub fn paragraph(text: Str, marker: Str = "") -> List<Text> {
  var lines = List<Text>()
  for at, row in wrapping.at_spaces(
    text,
    F64(width - marker.size),
    word => F64(word.char_count()),
  ) {
    lines.push(if at == 0 { marker + row } else { " ".repeat(marker.size) + row })
  }

  lines
}

// A paragraph that ends with `[sources]`. If they don't fit on its last line, they start a new one.
pub fn cited(text: Str, sources: Str, marker: Str) -> List<Text> {
  run_on = paragraph("{text} [{sources}]", marker)
  if run_on.size == paragraph(text, marker).size { return run_on }
  paragraph("{text}\n[{sources}]", marker)
}

expect cited("a".repeat(71), "1a 2b", "* ") == ["* " + "a".repeat(71), "  [1a 2b]"]
expect paragraph("a".repeat(74) + " b c", "* ") == ["* " + "a".repeat(74) + " b", "  c"]

test "a citation loses no word, however long it is" (words: u8, shots: u8) {
  text = "she sighs ".repeat(words) + "again."
  sources = "10a-b 3c ".repeat(shots) + "4a"
  expect cited(text, sources, "  1. ").join(" ").words().list().join(" ") == "1. {text} [{sources}]"
}
