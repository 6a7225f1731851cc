// Printing names and cells, which may hold any text, as one line for each item.

pub fn join(lines: [Text]) -> Text { lines.map(line => escaped(line)).join("\n") }

// A cell with a line break could otherwise pass for a line about another column.
fn escaped(line: Str) -> Text {
  var text = ""
  for char in line.chars {
    if char.is_unsafe_to_print() {
      text.add("\\u\{{Int(char).hex(1)}}")
    } else {
      text.push_char(char)
    }
  }

  text
}

expect join(["a\r\nb", "é\\n"]) == `a\u{d}\u{a}b` + "\né\\n"
