import ./page_text { single_spaced }

fn outline_of(file: [u8]) -> Outline {
  var mistakes = List<Mistake>()
  outline = read(file, edit mistakes)
  expect mistakes.is_empty()
  outline
}

fn mistakes_in(file: [u8]) -> List<Text> {
  var mistakes = List<Mistake>()
  _ = read(file, edit mistakes)
  mistakes.map(mistake => "{mistake.line}: {mistake.message}")
}

test "a file from Windows, with loose spacing and capitals, is read" {
  expect outline_of("\u{feff}Title: Us\r\n\r\n# A comment\r\nPerson  ann\r\n\tBorn :1900 \r\n")
    == Outline {
      title: Field { line: 1, label: :title, value: "Us" },
      records: [
        Record {
          line: 4,
          kind: :person,
          subject: "ann",
          fields: [Field { line: 5, label: :born, value: "1900" }],
        },
      ],
    }
}

test "a note goes on over lines that are indented deeper, and ends at the next field" {
  outline = outline_of("""
    person ann
      note: She was a
        person of
        # not this
        one motto: thrift.
      born: 1900
    """)
  expect outline.records[0].fields.map(field => field.value)
    == ["She was a person of one motto: thrift.", "1900"]
}

test "a record that's indented under a note is reported, and isn't made part of it" {
  label = each("note", "private note", "public note")
  heading = each(
    "person b",
    "Person Zoë2  # her sister",
    "person: b",
    "marriage a and b",
    "partnership a, b",
    "adoption b by a",
    "adoption b by a and c",
  )
  found = mistakes_in("person a\n  {label}: She\n    sang.\n    {heading}\n    died: 1999\n")
  expect found.size == 1 and found[0].starts_with("4: this looks like a record")
}

test "a line of a note that reads like a field, or like a comment, is reported" {
  rest = each("died: in York", "note: the child isn't his", "#12 Mill Lane")
  found = mistakes_in("person a\n  private note: As she wrote in the\n    {rest}\n")
  expect found.size == 1 and found[0].starts_with("3: this looks like a")
}

type Piece = label(Label) | kind(Kind) | word | house_number

fn Piece.typed(self) -> Text {
  match self {
    :label(label) => "{label.text}:"
    :kind(kind) => kind.name
    :word => "b"
    :house_number => "#12"
  }
}

test "whatever is indented under a note is all in that note, or is reported" (
  lines: [(Piece, List<Piece>); 2],
) {
  label = each(Label.note, Label.private_note, Label.public_note)
  indent = each("    ", "\t", "\u{a0}\u{a0}\u{a0}")
  texts =
    lines.map(((first, rest)) => "{first.typed()} {rest.map(piece => piece.typed()).join(" ")}")
  var mistakes = List<Mistake>()
  outline = read("person a\n  {label.text}: So\n{indent}{texts.join("\n{indent}")}", edit mistakes)
  if not mistakes.is_empty() { return }

  fields: List<Field> = [Field { line: 2, label, value: "So {single_spaced(texts.join(" "))}" }]
  expect outline == Outline { records: [Record { line: 1, kind: :person, subject: "a", fields }] }
}

const gaps: [Str; 5] = ["", "\n", "\r\n \t\n", "  # A comment\n\n", "\n# A comment\n"]

test "whatever is indented under a note after blank lines is reported" (
  first: Piece,
  rest: List<Piece>,
) {
  label = each(Label.note, Label.private_note, Label.public_note)
  above = "person a\n  {label.text}: So\n{each("", "    on\n")}{each(gaps[1..])}"
  text = each("{first.typed()} {rest.map(piece => piece.typed()).join(" ")}", "person b")
  found = mistakes_in("{above}{each("   ", "\t")}{text}")
  expect found.size == 1 and found[0].starts_with("{above.count("\n") + 1}: ")
}

// How far in a line begins, in an editor with this distance between tab stops.
fn column(indent: Str, tab_width: Int) -> Int {
  var at = 0
  for c in indent.chars {
    at += if c == '\t' { tab_width - at % tab_width } else { 1 }
  }

  at
}

test "a field after a note is read only if no editor would show it under that note" {
  indents = ["", " ", "  ", "    ", "        ", "\t", "\t\t", "\t ", " \t", "\u{a0}"]
  (label, gap) = (each(Label.note, Label.private_note, Label.public_note), each(gaps))
  for outer in indents {
    for inner in indents {
      found = mistakes_in("person a\n{outer}{label.text}: So\n{gap}{inner}died: 2004")
      if found.is_empty() {
        expect every width in 1..=16 { column(inner, width) <= column(outer, width) }
      } else {
        expect found.size == 1 and found[0].starts_with("{3 + gap.count("\n")}: this looks like")
      }

      expect found.is_empty() == outer.starts_with(inner)
    }
  }
}

test "a record or another field ends a note, so what follows may be indented in any way" {
  next = each("\n  born: 1900\n", "\nperson b\n", " person b\n")
  outline = outline_of("person a\n  note: So\n{next}\n{each("\t", "      ")}died: 2004")
  expect outline.records.last()?.fields.last()?.label == :died
}

test "prose that only begins like a record goes on with the note" {
  prose = each(
    "person.",
    "person alive.",
    "person everyone turned to",
    "marriage to Tom",
    "marriage ended badly.",
    "adoption by neighbours",
    "adoption papers never came",
    ",",
  )
  expect outline_of("person a\n  note: The\n    {prose}").records[0].fields[0].value
    == "The {prose}"
}

test "a person's title isn't taken for the book's" {
  found = mistakes_in("person a\n  name: Ann Lee\n  title: Lady\n")
  expect found.size == 1 and found[0].starts_with("3: \"title\" is the book's")
}

test "a field that's indented under a record is that record's, or is reported" {
  (kind, label) = (each(Kind.all), each(Label.all))
  var mistakes = List<Mistake>()
  outline = read("{kind.name} a\n  {label.text}: x", edit mistakes)
  fields: List<Field> = [Field { line: 2, label, value: "x" }]
  if label.belongs_in == kind {
    expect outline == Outline { records: [Record { line: 1, kind, subject: "a", fields }] }
  } else {
    expect mistakes.map(mistake => mistake.line) == [2]
  }
}

test "a private note isn't run into the note above it by a line break of another kind" {
  found = mistakes_in("person a\n  note: Sang.\u{2028}  private note: Drank.\n")
  expect found.size == 1 and found[0].starts_with("2: this line has a line break")
}

test "a comment after a value isn't taken as part of it" {
  found = mistakes_in("person a\n  died: 2000 in York  # ask Bob\n")
  expect found == ["2: a comment needs a line of its own"]
}

test "what looks like a line or a comment of its own is read as one, or is reported" {
  label = each(Label.all)
  first = each("{label.text}: x", "# x")
  line_break = each("\n", "\r\n", "\r", "\u{b}", "\u{c}", "\u{85}", "\u{2028}", "\u{2029}")
  var mistakes = List<Mistake>()
  start = "{(label.belongs_in else :person).name} a\n"
  outline = read("{start}{first}{line_break}person b", edit mistakes)
  expect not mistakes.is_empty() or outline.records.last()?.subject == "b"

  // A note is printed as it's typed.
  if label is :note | :private_note | :public_note { return }
  expect mistakes_in("{start}{label.text}: x{each(" # y", "\t#y", " #")}").size == 1
}

test "a number sign, and a page break between lines, aren't mistakes" {
  _ = outline_of("\u{c}person a\n  occupation: C# tutor at #12\n  note: Cabin # 4\u{c}\r\n")
}

test "a blank field isn't given" {
  expect outline_of("person ann\n  died:\n").records[0].field(:died) is none
}

test "every mistake is reported, by its line" {
  lines = "born: 1\nperson a\nbron: 1\nborn: 1\nborn: 2\nmarried: 3\nhello\nname: \u{1b}[2J\n"
  expect mistakes_in(concat([lines, "title: A\ntitle: B\nname: Ren", [0xe9]])) == [
    "1: \"born\" comes before the first record",
    "3: there's no field called \"bron\"",
    "5: \"born\" was already given on line 4",
    "6: \"married\" doesn't belong under \"person\"",
    "7: expected person, marriage, partnership, adoption or a field such as \"born: 1900\"",
    "8: this line has a control character in it",
    "10: the title is given twice",
    "11: this line isn't UTF-8. Save the file as UTF-8",
  ]
}

test "any bytes are read or refused" (file: List<u8>) { _ = mistakes_in(file) }
