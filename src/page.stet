// Lays prose out for a terminal.
import unicode/wrapping

const width = 78

// Wraps `text`. The first line starts with `marker`, and the others are indented to match.
pub fn paragraph(text: Str, marker: Str = "") -> List<Text> {
  var lines = List<Text>()
  for at, row in wrapping.at_spaces(
    text,
    F64(width - marker.size),
    word => F64(word.char_count()),
  ) {
    lines.push(if at == 0 { marker + row } else { " ".repeat(marker.size) + row })
  }

  lines
}

expect paragraph("a".repeat(74) + " b c", "* ") == ["* " + "a".repeat(74) + " b", "  c"]
