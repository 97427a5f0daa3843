// Lays out text for a terminal.
import unicode

const line_width = 100

// Prints a label and a list, wrapped between the items. Later lines are indented further.
pub fn list(indent: Size, label: Str, items: [Text]) -> Text {
  var text = "", line = "{" ".repeat(indent)}{label}"
  for at, item in items {
    piece = if at + 1 < items.size { " {item}," } else { " {item}" }
    if at > 0 and line.char_count() + piece.char_count() > line_width {
      text.add("{line}\n")
      line = " ".repeat(indent + 3)
    }

    line.add(piece)
  }

  "{text}{line}\n"
}

// The first row is the heading.
pub fn columns(rows: [List<Text>], alignments: [unicode.Align]) -> Text {
  unicode.format_table(rows, alignments).lines().map(line => "  {line}\n").join("")
}

expect list(2, "In:", List.filled(11, "Ana Rita"))
  == "  In:{" Ana Rita,".repeat(9)}\n      Ana Rita, Ana Rita\n"

expect columns([["Name", "h"], ["Inês", "12"]], [:left, :right]) == "  Name   h\n  Inês  12\n"
