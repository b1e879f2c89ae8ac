import ./edition
import ./sample_families { family_of }

fn page() -> Text {
  family = family_of([
    "title: Us & <them>",
    "Top; note: <script>alert(1)</script>",
    "Al; parents: top; born: about 1850 in <i>",
    "Bo; parents: top",
    "Cy; parents: al out",
    "Out",
    "adoption cy by bo",
  ])
  render(book.compose(edition.for_family(family), 0, 3))
}

test "what the file says is never taken as markup" {
  html = page()
  expect html.contains("<h1>Us &amp; &lt;them&gt;</h1>")
  expect html.contains("born about 1850 in &lt;i&gt;")
  expect not html.contains("<script")
}

test "every link leads to one entry" {
  html = page()
  expect html.contains("<a href='#n4'>Cy Lee: see No. 4, listed under Al Lee (No. 2)</a>")
  expect html.contains("under No. <a href='#n2'>2</a>, <a href='#n4'>4</a>")
  for rest in html.split_text("href='#")[1..] { expect html.count("id='{rest.cut('\'').0}'") == 1 }
}
