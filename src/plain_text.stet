// Lays a book out as plain text.
import unicode
import unicode/wrapping
import ./book { Block, Book }

const page_width = 72
const margin = "      "

pub fn render(book: Book) -> Text {
  var page = "{"=".repeat(page_width)}\n\n{centered(unicode.upper(book.title))}\n"
  for subtitle in book.subtitles { page.add(centered(subtitle)) }
  page.add("\n{"=".repeat(page_width)}\n")
  for block in book.blocks { page.add("\n{render_block(block)}") }
  page
}

fn render_block(block: Block) -> Text {
  match block {
    :heading(text) => "\n{unicode.upper(text)}\n{"-".repeat(unicode.display_width(text))}\n"
    :paragraph(text) => hanging("", "", text)
    :entry(number, sketch) => entry("{number}", sketch)
    :ancestor(label, sketch) => entry(label, sketch)
    :pointer(label, pointer) => entry(label, "{pointer.text}: {pointer.see}{pointer.ending()}")
    :partner(sketch) => hanging(margin, margin, sketch)
    :children(caption, children) => {
      indent = " ".repeat(margin.size * 2)
      rows = children.map(child => {
        label = if child.is_cross_reference { "- " } else { "{child.number}. " }
        hanging("{margin}{label.pad_start(margin.size)}", indent, child.text)
      })

      "{hanging(margin, margin, caption)}{rows.join("")}"
    }
    :chart(caption, rows) => {
      drawn = rows.map(
        row => hanging("{margin}  {row.branches}", "{margin}  {row.continuation}", row.label)
      )
      "{hanging(margin, margin, caption)}{drawn.join("")}"
    }
    :names(rows) => rows
      .map(row => {
        places = row.places.map(
          place => place.lead + place.targets.map(target => target.label()).join(", ")
        )
        hanging("", margin, "{row.text}: {places.join("; ")}")
      })
      .join("")
  }
}

fn entry(label: Str, text: Str) -> Text { hanging("{label}. ".pad_end(margin.size), margin, text) }

fn centered(text: Str) -> Text {
  wrap(text, page_width).map(row => "{unicode.center(row, page_width).trim_end()}\n").join("")
}

// The first row begins with `lead`, and the others with `indent`.
fn hanging(lead: Str, indent: Str, text: Str) -> Text {
  rows = wrap(text, page_width - max(lead.char_count(), indent.char_count()))
  "{lead}{rows.join("\n{indent}")}\n"
}

// A control character, which no family file has, keeps "No. 12" together while the text is wrapped.
fn wrap(text: Str, width: Int) -> List<Text> {
  wrapping
    .at_spaces(text.replace("No. ", "No.\u{1}"), F64(width), word => {
      F64(unicode.display_width(word.replace("\u{1}", " ")))
    })
    .map(row => row.replace("\u{1}", " "))
}

expect wrap("Ann Lee (No. 12) sang", 13) == ["Ann Lee", "(No. 12) sang"]
