// How the README and the notes are laid out, and what the README says of a codebook.

const readme: Str = embed "../README.md"
const notes: Str = embed "../NOTES.md"

// A heading without its # marks, and the lines from there to the next heading.
data Section { heading: Text, lines: List<Text> }

fn sections(page: Str) -> List<Section> {
  var found = List<Section>()
  for line in page.lines() {
    if line.starts_with("#") {
      found.push(Section { heading: line.trim_chars("#").trim(), lines: [] })
    } else {
      edit section = found.last() else panic("a page begins with a heading")
      section.lines.push(line)
    }
  }

  found
}

// A title is a few plain words, and only its first letter may be a capital. Text that has run into
// one shows by its capital, its full stop or its markup, even if it isn't a whole sentence.
fn is_title(heading: Str) -> Bool {
  1 <= heading.words().count() <= 8
    and heading[0].is_letter()
    and heading.bytes[1..].all(byte => byte is 'a'..='z' | ' ' | ',' | '\'')
}

expect is_title(each("What's only tested", "Reasons, merges and losses"))
expect not is_title(each("", "Limits It is", "Limits `check`", "Limits - a value", "Limits apply."))

test "each heading in the README and the notes is a title alone" {
  headings = (sections(readme) + sections(notes)).map(section => section.heading)
  expect headings.filter(heading => not is_title(heading)) == []
}

test "each section of the README has text below its heading" {
  empty = sections(readme).filter(section => section.lines.all(line => line.is_blank()))
  expect empty.map(section => section.heading) == []
}

test "the README has these headings, in this order" {
  expect sections(readme).map(section => section.heading) == [
    "missing",
    "Exporting a table",
    "Declaring a source or a target",
    "Reading a report",
    "How codes are chosen",
    "Naming a number for a reason",
    "Reading a codebook",
    "Converting a single column",
    "Limits",
    "What's proved",
    "What's only tested",
  ]
}

test "the README's section on codebooks opens with each column's convention and entries" {
  section =
    readme.cut_text("\n## Reading a codebook\n").1 else panic("the heading has its own line")
  paragraph = section.cut_text("\n\n").0
  expect paragraph.lines().join(" ")
    == [
      "Each of a codebook's `columns` has the `convention` that reads the new file.",
      "Each column also has an entry for each reason that occurs in it, with its `code`, the reason",
      "that it `reads_as`, and its `count` of cells.",
    ].join(" ")
}
