// Splits a family file into records, such as "person ann", and the "label: value" lines under each.
import unicode

pub data Mistake { line: Int, message: Text }

pub type Kind = person | marriage | partnership | adoption

pub table Label | text: Str      | belongs_in: Kind? | can_repeat: Bool {
  title         | "title"        | none              | false
  name          | "name"         | :person           | false
  sex           | "sex"          | :person           | false
  parents       | "parents"      | :person           | false
  born          | "born"         | :person           | false
  died          | "died"         | :person           | false
  occupation    | "occupation"   | :person           | true
  note          | "note"         | :person           | true
  private_note  | "private note" | :person           | true
  public_note   | "public note"  | :person           | true
  married       | "married"      | :marriage         | false
  divorced      | "divorced"     | :marriage         | false
  began         | "began"        | :partnership      | false
  separated     | "separated"    | :partnership      | false
  adopted       | "adopted"      | :adoption         | false
}

fn Label.is_note(self) -> Bool { self is :note | :private_note | :public_note }

pub data Field { line: Int, label: Label, value: Text }
pub data Record { line: Int, kind: Kind, subject: Text, fields: List<Field> = [] }
pub data Outline { title: Field? = none, records: List<Record> = [] }

// A field that was left blank counts as not given.
pub fn Record.field(self, label: Label) -> read Field? {
  @fields.first_where(field => field.label == label and not field.value.is_empty())
}

// An ID is also used as the name of a file.
pub fn is_id(word: Str) -> Bool {
  not word.is_empty()
    and word != "and"
    and word != "by"
    and word.bytes.all(b => b >= 0x80 or b.is_letter() or b.is_digit() or b is '-' | '_')
}

pub fn read(file: [u8], edit mistakes: List<Mistake>) -> Outline {
  claim if mistakes.is_empty() { Outline.add_line never failed }

  var outline = Outline {}, note: OpenNote? = none
  for index, bytes in (file.strip_prefix("\u{feff}") else file).split('\n').list() {
    line = index + 1
    note = outline.add_line(line, bytes, note) catch refusal {
      mistakes.push(Mistake { line, message: refusal.message })
      none
    }
  }

  outline
}

data Refusal { message: Text }

// Returns the note that's open after this line.
fn Outline.add_line(edit self, line: Int, bytes: [u8], take note: OpenNote?) -> OpenNote? {
  (indent, text) = decode(bytes)
  form = classify(text)
  if note is some(above) and above.goes_on_with(indent, text, form) {
    @continue_note(text)
    return note
  }

  match form {
    :blank => OpenNote { ..try note, can_go_on: false }
    :comment => note
    :field(label, value) => {
      @add_field(line, indent, label, value)
      if label.is_note() { OpenNote { indent } } else { none }
    }
    :heading(kind, subject) => {
      @records.push(Record { line, kind, subject })
      none
    }
    :unknown_field(label) => fail Refusal { message: "there's no field called \"{label}\"" }
    :prose => fail Refusal {
      message: "expected person, marriage, partnership, adoption or a field such as \"born: 1900\"",
    }
  }
}

// What a line is, taken by itself

// Returns the line's indentation, and its words with one space between them.
fn decode(bytes: [u8]) -> (Str, Text) {
  typed = bytes.utf8()
    else fail Refusal { message: "this line isn't UTF-8. Save the file as UTF-8" }
  if has_char(unicode.trim(typed), is_line_break) {
    fail Refusal { message: "this line has a line break of another kind in it. Type it again" }
  }

  // A comment is never printed, so it may have a control character.
  text = unicode.words(typed).join(" ")
  if not text.starts_with("#") and has_char(text, c => unicode.category(c) is :control) {
    fail Refusal { message: "this line has a control character in it" }
  }

  (indent_of(typed), text)
}

// This runs twice on every line, so it doesn't make a list of the characters.
fn has_char(text: Str, is_wanted: fn(Char) -> Bool) -> Bool {
  for c in text.chars {
    if is_wanted(c) { return true }
  }

  false
}

// An editor may show any of these as the end of a line.
fn is_line_break(c: Char) -> Bool { c is '\u{a}'..='\u{d}' | '\u{85}' | '\u{2028}' | '\u{2029}' }

fn indent_of(line: Str) -> Str { unicode.split_prefix_where(line, c => c.is_space()).0 }

type Form =
  | blank
  | comment
  | field(label: Label, value: Str)
  | heading(kind: Kind, subject: Str)  // The first line of a record.
  | unknown_field(label: Str)
  | prose

fn classify(text: Str) -> Form {
  if text.is_empty() { return :blank }
  if text.starts_with("#") { return :comment }
  if text.cut(':') is (head, some(value)) {
    label = label_named(head) else return :unknown_field(head)
    return :field(label, value.trim())
  }

  (word, subject) = text.cut(' ')
  kind = Kind.from_name(word.lower_ascii()) else return :prose
  :heading(kind, subject else "")
}

fn label_named(text: Str) -> Label? {
  wanted = text.trim().lower_ascii()
  Label.all.first_where(label => label.text == wanted)
}

// "#12" may be the number of a house.
fn starts_comment(text: Str) -> Bool { text.starts_with("#") and text.get(1)?.is_digit() != true }

// What may follow a note

// A note is open until the next field or record. After a blank line it can't go on, but what's
// indented under it might still be meant as part of it.
data OpenNote { indent: Text, can_go_on: Bool = true }

// Whether the line is more of the note. It's refused if it could be either that or something else.
fn OpenNote.goes_on_with(self, indent: Str, text: Str, form: Form) -> Bool {
  if form is :blank { return false }
  if width(indent) <= width(@indent) {
    // With a tab against spaces, which line looks deeper depends on the editor.
    if form is :field(_, _) and not @indent.starts_with(indent) { fail unclear_indent() }
    return false
  }

  match form {
    :comment => if starts_comment(text) { false } else { fail ambiguous("a comment") }
    :field(_, _) => fail ambiguous("a field")

    // If a record were taken as part of the note, its fields would go to the person above.
    _ if @can_go_on => if looks_like_heading(text) { fail ambiguous("a record") } else { true }
    :heading(_, _) => fail ambiguous("a record")
    else => false  // It's a mistake wherever it stands.
  }
}

fn width(indent: Str) -> Int { indent.replace("\t", "        ").char_count() }

// Either reading of such a line could make a wrong book, or share part of a private note.
fn ambiguous(what: Str) -> Refusal {
  advice = "Indent it less if it is one, or move a word up to go on with the note"
  Refusal { message: "this looks like {what}, but it's indented under a note. {advice}" }
}

fn unclear_indent() -> Refusal {
  advice = "Use the same tabs or spaces for both if it is one, or else move a word up"
  Refusal { message: "this looks like a field, but it may be indented under a note. {advice}" }
}

// Tells "person b" or "marriage ann and tom" from prose that begins with the same word, such as
// "person of some means" or "marriage ended badly."
fn looks_like_heading(text: Str) -> Bool {
  plain = text.cut('#').0.lower_ascii().replace(",", " ").replace(":", " ")
  words = plain.words().list()
  kind = Kind.from_name(words.first() else return false) else return false
  ids = words[1..].filter(word => word is not "and" | "by")
  if ids.any(word => word is "of" | "to" | "in" | "who" | "with" | "was" or not is_id(word)) {
    return false
  }

  match kind {
    :person => ids.size == 1
    :marriage | :partnership => ids.size == 2
    :adoption => ids.size >= 2 and words.has("by")
  }
}

// Storing a line

fn Outline.add_field(edit self, line: Int, indent: Str, label: Label, value: Str) {
  if label is :title and not indent.is_empty() and not @records.is_empty() {
    advice = "Don't indent it, or if it's a person's title, put it in their name or a note"
    fail Refusal { message: "\"title\" is the book's. {advice}" }
  }

  // The field is kept even if it's refused, so that a name isn't also reported as missing.
  @store_field(Field { line, label, value })
  if not label.is_note() and value.words().any(word => starts_comment(word)) {
    fail Refusal { message: "a comment needs a line of its own" }
  }
}

fn Outline.store_field(edit self, take field: Field) {
  label = field.label
  if label is :title {
    if @title is not none { fail Refusal { message: "the title is given twice" } }
    if not field.value.is_empty() { @title = field }
    return
  }

  edit record = @records.last()
    else fail Refusal { message: "\"{label.text}\" comes before the first record" }
  if label.belongs_in != record.kind {
    fail Refusal { message: "\"{label.text}\" doesn't belong under \"{record.kind.name}\"" }
  }

  if not label.can_repeat and record.field(label) is some(first) {
    fail Refusal { message: "\"{label.text}\" was already given on line {first.line}" }
  }

  record.fields.push(field)
}

fn Outline.continue_note(edit self, text: Str) {
  edit record = @records.last() else panic("an open note is in a record")
  edit note = record.fields.last() else panic("an open note is its record's last field")
  if not note.value.is_empty() { note.value.push(' ') }
  note.value.add(text)
}
