import ./edition
import ./sample_families { family_of }

fn page() -> Text {
  family = family_of([
    "title: Us & <them>",
    "Top; note: <script>alert(1)</script>",
    "Al; parents: top; born: about 1850 in <i>",
    "Bo; parents: top",
    "Cy; parents: al out",
    "Out",
    "adoption cy by bo",
  ])
  render(book.compose(edition.for_family(family), 0, 3))
}

test "what the file says is never taken as markup" {
  html = page()
  expect html.contains("<h1>Us &amp; &lt;them&gt;</h1>")
  expect html.contains("born about 1850 in &lt;i&gt;")
  expect not html.contains("<script")
}

test "every link leads to one entry" {
  html = page()
  expect html.contains("<a href='#n4'>Cy Lee: see No. 4, listed under Al Lee (No. 2)</a>")
  expect html.contains("under No. <a href='#n2'>2</a>, <a href='#n4'>4</a>")
  for rest in html.split_text("href='#")[1..] { expect html.count("id='{rest.cut('\'').0}'") == 1 }
}

test "each \"see\" among the ancestors, and each number in the name list, links to its entry" {
  family = family_of([
    "Top m",
    "Al m; parents: top",
    "Bo f; parents: old",
    "Me; parents: al bo",
    "Old m; parents: top2; note: <i>",
    "Top2 m",
    "Ed; parents: top2",
    "Una",
    "marriage old una",
    "marriage top2 una",
    "adoption me by ed",
  ])
  html = render(book.compose(edition.for_family(family), 0, 3, true))
  for row in [
    "id='A2'><b>A2.</b>Al Lee is your father: <a href='#n2'>see No. 2</a>.</p>",
    "id='A3'><b>A3.</b>Bo Lee is your mother: <a href='#n2'>see under No. 2</a>.</p>",
    "id='A6'><b>A6.</b>Old Lee is your grandfather. He was born to Top2 Lee (A12).",
    "Old married Una Lee. &lt;i&gt;.</p>",
    "id='B2'><b>B2.</b>Top2 Lee: <a href='#A12'>see A12</a>.</p>",
    "your father: No. <a href='#n2'>2</a>; <a href='#A2'>A2</a></li>",
    ": under <a href='#A6'>A6</a>, <a href='#A12'>A12</a></li>",
  ] {
    expect html.contains(row)
  }
}

test "a long number doesn't run into the name" {
  rows = List.filled_by(10, id => "P{id}; parents: p{id + 1}") + ["P10"]
  html = render(book.compose(edition.for_family(family_of(rows)), 0, 0, true))
  expect html.contains("<b>A512.</b>P9 Lee") and html.contains("<b>A1024.</b> P10 Lee")
}

test "what a \"see under\" goes on to tell is outside its link, and isn't taken as markup" {
  family = family_of(["Top", "Ma", "Me; parents: top ma", "Al", "marriage ma al; married: in <i>"])
  html = render(book.compose(edition.for_family(family), 0, 2, true))
  expect html.contains("<a href='#n1'>see under No. 1</a>. Ma married Al Lee in &lt;i&gt;.</p>")
  expect html.contains(": under <a href='#A3'>A3</a></li>")
}
