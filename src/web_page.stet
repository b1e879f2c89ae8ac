// Lays a book out as one HTML file, to print or to read in a browser.
import markup
import ./book { Block, Book, Child }
import ./name_list { Target }

const style: Html = embed "page_style.html"

pub fn render(book: Book) -> Text {
  subtitles: List<Html> = book.subtitles.map(text => paragraph(text))
  blocks = book.blocks.map(block => render_block(block))
  page: Html = """
    <!doctype html>
    <html lang="en">
    <meta charset="utf-8">
    <meta name="viewport" content="width=device-width, initial-scale=1">
    <title>{book.title}</title>
    {style}
    <header><h1>{book.title}</h1>
    {subtitles}</header>
    {blocks}</html>

    """
  page.into_text()
}

fn paragraph(text: Str) -> Html { "<p>{text}</p>\n" }

fn render_block(block: Block) -> Html {
  match block {
    :heading(text) => "<h2>{text}</h2>\n"
    :paragraph(text) => paragraph(text)
    :entry(number, sketch) => "<p class='entry' id='n{number}'><b>{number}.</b>{sketch}</p>\n"
    :ancestor(label, sketch) => ancestor_entry(label, "{sketch}")
    :pointer(label, pointer) =>
      ancestor_entry(label, "{pointer.text}: {link(pointer.target, pointer.see)}{pointer.ending()}")
    :partner(sketch) => "<p class='partner'>{sketch}</p>\n"
    :children(caption, children) => {
      items = children.map(child => child_item(child))
      "<figure><figcaption>{caption}</figcaption><ul>\n{items}</ul></figure>\n"
    }
    :chart(caption, rows) => {
      drawn = rows.map(row => row.branches + row.label).join("\n")
      "<figure><figcaption>{caption}</figcaption><pre>{drawn}</pre></figure>\n"
    }
    :names(rows) => {
      items = rows.map(row => name_item(row))
      "<ul>\n{items}</ul>\n"
    }
  }
}

fn ancestor_entry(label: Str, text: Html) -> Html {
  // A longer label fills the margin that the style gives it, and would run into the name.
  gap = if label.size > 4 { " " } else { "" }
  "<p class='entry' id='{label}'><b>{label}.</b>{gap}{text}</p>\n"
}

fn link(target: Target, text: Str) -> Html {
  match target {
    :descendant(number) => "<a href='#n{number}'>{text}</a>"
    :ancestor(label) => "<a href='#{label}'>{text}</a>"
  }
}

fn child_item(child: Child) -> Html {
  label = if child.is_cross_reference { child.text } else { "{child.number}. {child.text}" }
  "<li><a href='#n{child.number}'>{label}</a></li>\n"
}

fn name_item(row: name_list.Row) -> Html {
  var parts = List<Html>()
  for index, place in row.places {
    parts.push("{if index > 0 { "; " } else { "" }}{place.lead}")
    for at, target in place.targets {
      parts.push("{if at > 0 { ", " } else { "" }}{link(target, target.label())}")
    }
  }

  "<li>{row.text}: {parts}</li>\n"
}
