// How the README is laid out, and what it says of a codebook.

const readme: Str = embed "../README.md"

// A heading without its # marks, and the lines from there to the next heading.
data Section { heading: Text, lines: List<Text> }

fn sections(page: Str) -> List<Section> {
  var found = List<Section>()
  for line in page.lines() {
    if line.starts_with("#") {
      found.push(Section { heading: line.trim_chars("#").trim(), lines: [] })
    } else {
      edit section = found.last() else panic("a page begins with a heading")
      section.lines.push(line)
    }
  }

  found
}

test "the README has these headings, in this order" {
  expect sections(readme).map(section => section.heading) == [
    "missing",
    "Exporting a table",
    "Declaring a source or a target",
    "Reading a report",
    "How codes are chosen",
    "Naming a number for a reason",
    "Reading a codebook",
    "Converting a single column",
    "Limits",
    "What's proved",
    "What's only tested",
  ]
}

test "the README's section on codebooks opens with each column's convention and entries" {
  section =
    readme.cut_text("\n## Reading a codebook\n").1 else panic("the heading has its own line")
  paragraph = section.cut_text("\n\n").0
  expect paragraph.lines().join(" ")
    == [
      "Each of a codebook's `columns` has the `convention` that reads the new file.",
      "Each column also has an entry for each reason that occurs in it, with its `code`, the reason",
      "that it `reads_as`, and its `count` of cells.",
    ].join(" ")
}
