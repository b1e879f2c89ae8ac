// These tests run the real main on a simulated machine.
import server/scenarios {
  CommandResult, check_all_or_nothing, move_clock, read_file, run_command, write_file,
}
import ./page_text { single_spaced }

const hartley: [u8] = embed "../examples/hartley.txt"
const golden = embed "golden/"

fn with_tool(scene: fn()) {
  scenarios.run(main, autostart: false, files: [("family", hartley)], scene)
}

// What a command prints, with each run of spaces and line breaks as one space.
fn prose(arguments: Str) -> Text {
  result = run_command(arguments)
  expect result.exit_code == 0
  single_spaced(result.stdout)
}

test "each reader gets their own relationships" with scenarios {
  with_tool(() => {
    for_lucy = prose("book family --for lucy")
    expect for_lucy.contains("1. William Hartley is your great-great-great-grandfather.")
    expect for_lucy.contains("Sam van der Berg is your second cousin once removed.")
    expect for_lucy.contains("Owen Ellis is your first cousin by adoption.")
    expect prose("book family --for Sam").contains("Albert Hartley is your half-great-great-uncle.")
  })
}

test "--from chooses whose descendants are listed" with scenarios {
  with_tool(() => {
    text = prose("book family --for lucy --from nora")
    expect text.contains("1. Nora Hartley is your grandmother.") and not text.contains("Albert")
  })
}

test "--share withholds the births of the living, and says which notes it left out" with scenarios {
  with_tool(() => {
    format = each("text", "html")
    whole = prose("book family --for lucy --format {format}")
    shared = prose("book family --for lucy --format {format} --share")
    expect shared.starts_with("<!doctype html>") == (format == "html")
    for secret in [
      "1951", "1953", "1958", "1979", "1981", "1982", "1988", "2014", "2017", "fifteen",
    ] {
      expect whole.contains(secret) and not shared.contains(secret)
    }

    expect shared.contains("Edition for sharing") and shared.contains("born on 8 August 1923")
    expect run_command("book family --for lucy --share").stderr
      == "family:101: left out, as it might date the birth of someone who may be living\n"
  })
}

test "a book is saved whole or not at all" with scenarios {
  with_tool(() => {
    expect run_command("book family --for lucy -o book") == CommandResult {}
    expect read_file("book") == run_command("book family --for lucy").stdout
    check_all_or_nothing("book family --for owen -o book")
  })
}

test "each grandchild gets a book, and the two editions have different names" with scenarios {
  with_tool(() => {
    expect run_command("books family --grandchildren-of nora --into out")
      == CommandResult { stdout: "lucy.txt\nowen.txt\n" }
    expect run_command(
      "books family --grandchildren-of nora --into out --share --format html"
    ).stdout == "lucy.shared.html\nowen.shared.html\n"
    expect read_file("out/owen.txt") == run_command("book family --for owen").stdout
    expect read_file("out/lucy.shared.html")
      == run_command("book family --for lucy --share --format html").stdout
    expect run_command("books family --grandchildren-of kate --into out")
      == CommandResult { exit_code: 2, stderr: "familybook: kate has no grandchildren\n" }
  })
}

fn golden_text(name: Str) -> Text {
  (_, bytes) = golden.first_where(file => file.0 == name) else panic("there's no {name}")
  bytes.utf8() else panic("{name} is text")
}

test "the owner's sample books are printed exactly" with scenarios {
  with_tool(() => {
    (name, options) = each(
      ("two_lines", "--for eve"),
      ("half_cousins", "--for me --from hal"),
      ("vague_dates", "--for ann"),
      ("surnames", "--for zoe --from piet"),
    )
    write_file("f", golden_text("{name}.family"))
    expect run_command("book f {options}") == CommandResult { stdout: golden_text("{name}.book") }
  })
}

test "the owner's sample page for sharing is printed exactly" with scenarios {
  with_tool(() => {
    write_file("f", golden_text("markup.family"))
    expect run_command("book f --for bo --share --format html")
      == CommandResult { stdout: golden_text("markup.shared.html"), stderr: left_out([15]) }
  })
}

test "an adopted grandchild gets a file too, and each is what book prints" with scenarios {
  with_tool(() => {
    write_file("f", golden_text("adopted_grandchild.family"))
    expect run_command("books f --grandchildren-of ann --into out --share --format html")
      == CommandResult { stdout: "cy.shared.html\ndi.shared.html\n" }
    for reader in ["cy", "di"] {
      expect read_file("out/{reader}.shared.html")
        == run_command("book f --for {reader} --share --format html").stdout
    }
  })
}

test "with --ancestors, the owner's sample books are printed exactly" with scenarios {
  with_tool(() => {
    (family, options, expected) = each(
      ("both_sides", "--from abe", "both_sides"),
      ("both_sides", "--from abe --share", "both_sides.shared"),
      ("cousins_marry", "--from lucy", "cousins_marry"),
      ("sex_not_given", "--from lucy", "sex_not_given"),
      ("adopted", "--from lucy", "adopted"),
      ("no_parents", "", "no_parents"),
      ("first_marriage", "--from joe", "first_marriage"),
    )
    write_file("f", golden_text("{family}.family"))
    expect run_command("book f --for lucy --ancestors {options}")
      == CommandResult { stdout: golden_text("{expected}.book") }
  })
}

test "a family edition prints a public note as it does a note" with scenarios {
  with_tool(() => {
    label = each("public note", "note")
    write_file("f", golden_text("public_notes.family").replace("public note", label))
    expect run_command("book f --for lucy --from tom --ancestors")
      == CommandResult { stdout: golden_text("public_notes.book") }
  })
}

test "a misplaced public note makes no book" with scenarios {
  with_tool(() => {
    (rest, options, error) = each(
      (
        "\nperson mia\n  name: Mia Roe\n\nmarriage tom and mia\n  public note: It rained all day.\n",
        "",
        "f:8: \"public note\" doesn't belong under \"marriage\"",
      ),
      (
        "  public note: He keeps bees.\n    private note: He is afraid of them.\n",
        "--share",
        "f:4: this looks like a field",
      ),
    )
    write_file("f", "person tom\n  name: Tom Lee\n{rest}")
    result = run_command("book f --for tom {options}")
    expect result.exit_code == 1 and result.stdout == "" and result.stderr.starts_with(error)
  })
}

test "a field that may be part of a private note makes no book" with scenarios {
  with_tool(() => {
    (fields, line) = each(
      (
        "  name: Ann Lee\n  died: 1960\n  private note: She was in prison.\n\n    Note: the charge was bigamy.\n",
        6,
      ),
      (
        "  name: Ann Lee\n  born: 3 May 1990\n  private note: She had a dog.\n\n    Died: 2004\n",
        6,
      ),
      (
        "\tname: Ann Lee\n\tborn: 3 May 1990\n\tprivate note: She had a dog.\n        Died: 2004\n",
        5,
      ),
    )
    write_file("f", "person ann\n{fields}")
    result = run_command("book f --for ann --share")
    expect result.exit_code == 1 and result.stdout == ""
    expect result.stderr.starts_with("f:{line}: this looks like a field")
  })
}

test "books takes --ancestors after its other options" with scenarios {
  with_tool(() => {
    write_file("f", golden_text("both_sides.family"))
    expect run_command("books f --grandchildren-of abe --into out --ancestors")
      == CommandResult { stdout: "lucy.txt\n" }
    expect read_file("out/lucy.txt") == golden_text("both_sides.book")
  })
}

test "with --ancestors, each grandchild's file is what book prints for them" with scenarios {
  with_tool(() => {
    (options, ending) = each(("", "txt"), ("--share --format html", "shared.html"))
    common = "--ancestors --from nora {options}"
    expect run_command("books family --grandchildren-of nora --into out {common}").stdout
      == "lucy.{ending}\nowen.{ending}\n"
    for (reader, label) in [("lucy", "A2."), ("owen", "B1.")] {
      printed = run_command("book family --for {reader} {common}").stdout
      expect read_file("out/{reader}.{ending}") == printed and printed.contains(label)
    }
  })
}

test "a family file that's named after a grandchild isn't overwritten" with scenarios {
  with_tool(() => {
    write_file("owen.txt", hartley)
    expect run_command("books owen.txt --grandchildren-of nora --into .").exit_code == 2
    expect read_file("owen.txt") == hartley.utf8()
  })
}

test "the family file is never overwritten" with scenarios {
  with_tool(() => {
    expect run_command("book family --for lucy -o {each("family", "./family")}") == CommandResult {
      exit_code: 2,
      stderr: "familybook: the book would overwrite the family file\n",
    }

    expect read_file("family") == hartley.utf8()
  })
}

// Any file but the one that's read stands for wherever a pipe's text came from.
test "a book replaces a file just if that doesn't hold the text that was read" with scenarios {
  with_tool(() => {
    (command, target) = each(
      ("book family --for lucy -o old", "old"),
      ("book family --for lucy --share --format html -o old", "old"),
      ("books family --grandchildren-of nora --into .", "lucy.txt"),
      ("books family --grandchildren-of nora --into . --share", "owen.shared.txt"),
    )
    research = hartley.utf8() else panic("it's text")
    typed = each(research, "\u{feff}{research.replace("\n", "\r\n")}")
    held = each(typed, "{typed}\n", typed.replace("Nora", "Dora"), "")
    write_file("family", typed)
    write_file(target, held)
    result = run_command(command)
    expect (read_file(target) == held) == (held == typed)
    expect result.exit_code == if held == typed { 2 } else { 0 }
    expect result.stderr.ends_with("would overwrite the family file\n") == (held == typed)
  })
}

test "each kind of failure has its exit code, and writes no book" with scenarios {
  with_tool(() => {
    write_file("bad", "person a\nname: A\nborn: soon\nparents: b\n")
    bad = run_command("book bad --for a -o book")
    expect bad.exit_code == 1 and bad.stderr.starts_with("bad:3: can't read \"soon\"")
    expect bad.stderr.ends_with("\nbad:4: nobody has the ID b\n")
    expect run_command("book family --for zed -o book")
      == CommandResult { exit_code: 2, stderr: "familybook: nobody has the ID zed\n" }
    expect run_command("book x --for a -o book")
      == CommandResult { exit_code: 2, stderr: "familybook: \"x\": no such file or folder\n" }
    expect run_command("book family --for lucy -o nowhere/book").exit_code == 3
    expect read_file("book") is none
  })
}

test "someone who was adopted by their own child makes no book" with scenarios {
  with_tool(() => {
    bo = "person bo\n  name: Bo Lee\n  parents: ann"
    write_file("f", "person ann\n  name: Ann Lee\n{bo}\nadoption ann by bo\n")
    expect run_command("book f --for ann") == CommandResult {
      exit_code: 1,
      stderr: "f:1: ann is their own ancestor: ann, child of bo, child of ann\n",
    }
  })
}

test "no book is printed for a reader who isn't in the file" with scenarios {
  with_tool(() => {
    write_file("f", "person ann\n  name: Ann Lee\n")
    expect run_command("book f --for zed")
      == CommandResult { exit_code: 2, stderr: "familybook: nobody has the ID zed\n" }
  })
}

test "--share leaves out a title that has a living person's birth date" with scenarios {
  with_tool(() => {
    format = each("text", "html")
    ann = "person ann\nname: Ann\nborn: 3 May 1990"
    write_file("f", "{ann}\ntitle: For Ann, born {each("3 May 1990", "3/5/90")}")
    shared = run_command("book f --for ann --share --format {format}")
    expect shared.stdout.lower_ascii().contains("a family history")
    expect not shared.stdout.lower_ascii().contains("ann, born")
    expect shared.stderr
      == "f:4: left out, as it might date the birth of someone who may be living\n"
    expect prose("book f --for ann --format {format}").lower_ascii().contains("ann, born")

    write_file("f", "{ann}\ntitle: Lees since 1750")
    expect prose("book f --for ann --share --format {format}").contains(" 1750")
  })
}

test "a sharing edition whose file is named after an ID with a date comes with a warning"
    with scenarios {
  with_tool(() => {
    write_file(
      "f",
      (hartley.utf8() else panic("it's text")).replace("person lucy", "person lucy2014"),
    )
    expect run_command("books f --grandchildren-of nora --into out").stderr == ""
    expect run_command("books f --grandchildren-of nora --into out --share").stderr.lines()[1..]
      == ["familybook: rename lucy2014.shared.txt before you share it, if that's a date of birth"]
  })
}

fn left_out(lines: [Int]) -> Text {
  lines
    .map(line => "f:{line}: left out, as it might date the birth of someone who may be living\n")
    .join("")
}

test "--share reports a dead man's birthplace or date of death that it leaves out" with scenarios {
  with_tool(() => {
    ann = "person ann\nname: Ann Lee\nparents: al\nborn: 2 January 1970"
    (facts, kept, line) = each(
      ("born: 3 May 1930 in Twin Falls\ndied: 2000", "born on 3 May 1930. Al died in 2000,", 4),
      (
        "born: 3 May 1930 in Leeds\ndied: 3 December 1970 in York\n{ann}",
        "born on 3 May 1930 in Leeds. Al died in York.",
        5,
      ),
    )
    write_file("f", "person al\nname: Al Lee\nsex: male\n{facts}")
    expect prose("book f --for al --share").contains(kept)
    expect run_command("book f --for al --share").stderr == left_out([line])
  })
}

test "--share keeps the birthplace of someone who was born too long ago to be living"
    with scenarios {
  with_tool(() => {
    write_file("f", "person al\nname: Al Lee\nsex: male\nborn: 3 May 1850 in Leeds")
    expect prose("book f --for al --share").contains("He was born on 3 May 1850 in Leeds.")
    expect run_command("book f --for al --share").stderr == ""
  })
}

test "--share keeps the facts of someone who married in 1750, and of her father and son"
    with scenarios {
  with_tool(() => {
    write_file("f", golden_text("married_long_ago.family"))
    expect run_command("book f --for ann --share") == CommandResult {
      stdout: golden_text("married_long_ago.shared.book"),
      stderr: left_out([32]),
    }
  })
}

test "each line that's left out is reported once, in order, by book and by books" with scenarios {
  with_tool(() => {
    write_file(
      "f",
      """
        marriage al bo
          divorced: 1965 in Twin Falls
          married: 1960 in Twin Falls
        person al
          name: Al Lee
          died: 1970 in Twin Falls
          note: Had twins.
          born: 1930 in Twin Falls
        person bo
          name: Bo Lee
          born: 1935 in Twin Falls
          private note: Had twins.
        person cy
          name: Cy Lee
          born: 1970
          parents: al
        person di
          name: Di Lee
          parents: cy
        person ed
          name: Ed Lee
        adoption ed by cy
          adopted: 2000 in Twin Falls
        """,
    )
    command = each("book f --for di", "books f --grandchildren-of al --into out")
    expect run_command("{command} --share").stderr == left_out([2, 3, 6, 7, 8])
    expect run_command(command).stderr == ""
  })
}

test "--share prints the public notes of the living and the dead, and reports the others"
    with scenarios {
  with_tool(() => {
    (name, options, lines): (Str, Str, List<Int>) = each(
      ("twin_sister", "--for tom", [7]),
      ("public_notes", "--for lucy --from tom --ancestors", [18, 32]),
    )
    write_file("f", golden_text("{name}.family"))
    expect run_command("book f {options} --share")
      == CommandResult { stdout: golden_text("{name}.shared.book"), stderr: left_out(lines) }
  })
}

test "books prints public notes too, but reports one that has a living person's birth date"
    with scenarios {
  with_tool(() => {
    (format, ending) = each(("text", "txt"), ("html", "html"))
    write_file("f", golden_text("public_notes.family") + "  public note: She came on 3 May 1994.")
    expect run_command(
      "books f --grandchildren-of raj --into out --from tom --ancestors --share --format {format}"
    ) == CommandResult { stdout: "lucy.shared.{ending}\n", stderr: left_out([18, 32, 35]) }
    page = single_spaced(read_file("out/lucy.shared.{ending}") else panic("it's saved"))
    expect ["cello. Her cat", "She grows dahlias.", "He keeps bees."].all(
      note => page.contains(note)
    )
    expect not ["1994", "bakery", "driving", "hearing"].any(word => page.contains(word))
  })
}

test "--share leaves out a living person's public notes that speak of a birth or give their birthday"
    with scenarios {
  with_tool(() => {
    write_file("f", golden_text("birthdays.family"))
    expect run_command("book f --for ann --share") == CommandResult {
      stdout: golden_text("birthdays.shared.book"),
      stderr: left_out([5, 6, 7, 8]),
    }
  })
}

test "a parent who is too old or too young makes no book" with scenarios {
  with_tool(() => {
    (sex, parent, child, gap) = each(
      ("female", "3 May 1890", "2014", "over 70"),
      ("female", "3 May 1800", "4 May 1870", "over 70"),
      ("male", "3 May 1850", "2 May 1860", "under 10"),
      ("female", "1990", "1993", "under 10"),
    )
    pat = "person pat\nname: Pat Lee\nsex: {sex}\nborn: {parent}"
    write_file("f", "{pat}\nperson amy\nname: Amy Lee\nparents: pat\nborn: {child}")
    expect run_command("book f --for amy {each("", "--share")}") == CommandResult {
      exit_code: 1,
      stderr: "f:5: amy's birth is {gap} years after that of their parent pat\n",
    }
  })
}

test "a father of 100, a mother of 70 and one who may be 10 make a book" with scenarios {
  with_tool(() => {
    write_file(
      "f",
      """
        person tom
          name: Tom Lee
          sex: male
          born: 3 May 1770
        person sue
          name: Sue Roe
          sex: female
          born: 3 May 1800
        person amy
          name: Amy Lee
          sex: female
          parents: tom and sue
          born: 3 May 1870
        person bob
          name: Bob Lee
          parents: amy
          born: about 1872
        """,
    )
    expect prose("book f --for bob --from tom")
      .contains("Amy Lee is your mother. She was born on 3 May 1870, the daughter of Tom Lee")
  })
}

test "someone whom no day of birth fits makes no book" with scenarios {
  with_tool(() => {
    (sue, ann) =
      ("person sue\nname: Sue Lee\nsex: female", "person ann\nname: Ann Lee\nparents: sue")
    (file, line, whose, first, second) = each(
      (
        "{sue}\ndied: 2024\n{ann}\nborn: 3 May 1890",
        1,
        "sue",
        "at most 125 years before sue's death in 2024 (line 4)",
        "at least 10 years before ann's birth on 3 May 1890 (line 8)",
      ),
      (
        "{sue}\n{ann}\nborn: 1890\nperson bo\nname: Bo Lee\nparents: sue\nborn: 1992",
        1,
        "sue",
        "at most 70 years before bo's birth in 1992 (line 11)",
        "at least 10 years before ann's birth in 1890 (line 7)",
      ),
      (
        "{sue}\nborn: 1950\n{ann}\nperson tom\nname: Tom Roe\nmarriage ann and tom\ndivorced: 1895",
        5,
        "ann",
        "at least 10 years after sue's birth in 1950 (line 4)",
        "no later than ann's divorce in 1895 (line 11)",
      ),
    )
    write_file("f", file)
    expect run_command("book f --for ann {each("", "--share")}") == CommandResult {
      exit_code: 1,
      stderr: "f:{line}: no day fits {whose}'s birth. It would have to be {first}, but {second}\n",
    }
  })
}

test "a mother with no date of birth may have lived to 125" with scenarios {
  with_tool(() => {
    write_file("f", golden_text("long_life.family"))
    expect run_command("book f --for ann")
      == CommandResult { stdout: golden_text("long_life.book") }
  })
}

fn set_clock(to: Str) {
  move_clock((time.parse(to) else panic("{to} is a time")) - Clock.now())
}

test "a death later this year is refused" with scenarios {
  with_tool(() => {
    set_clock("2027-01-07T12:00:00Z")
    write_file("f", "person al\nname: Al Lee\ndied: 3 December 2027")
    expect run_command("book f --for al")
      == CommandResult { exit_code: 1, stderr: "f:1: al's death is in the future\n" }
  })
}

test "any date is refused just if it names a day, a month or a year that hasn't begun"
    with scenarios {
  with_tool(() => {
    set_clock("2027-06-15T12:00:00Z")
    field = each(
      "born",
      "died",
      "adoption a by b\nadopted",
      "marriage a b\nmarried",
      "marriage a b\ndivorced",
      "partnership a b\nbegan",
      "partnership a b\nseparated",
    )
    form = each("_", "about _", "before _", "after _", "between 2020 and _", "between _ and 2027")
    begun = ["31 December 2026", "31 May 2027", "14 June 2027", "15 June 2027", "June 2027", "2027"]
    to_come = ["16 June 2027", "1 July 2027", "July 2027", "1 January 2028", "2028"]
    for date in begun[..] + to_come {
      // A range that runs backward is another mistake.
      if form.ends_with("2027") and date.ends_with("2028") { continue }
      write_file("f", "person b\nname: B\nperson a\nname: A\n{field}: {form.replace("_", date)}")
      result = run_command("book f --for a")
      expect result.exit_code == if begun.has(date) { 0 } else { 1 }
      expect result.stderr.ends_with(" is in the future\n") == to_come.has(date)
    }
  })
}

test "today is the day where the computer is" with scenarios {
  with_tool(() => {
    (now, setting, today, tomorrow) = each(
      ("2026-12-31T20:00:00Z", "AEST-10", "1 January 2027", "2 January 2027"),
      ("2027-01-01T02:00:00Z", "PST8", "31 December 2026", "2027"),
      ("2027-01-07T23:00:00Z", "Nowhere/Known", "7 January 2027", "8 January 2027"),
    )
    set_clock(now)
    for (born, exit_code) in [(today, 0), (tomorrow, 1)] {
      write_file("f", "person al\nname: Al Lee\nborn: {born}")
      expect Int(run_command("TZ={setting} book f --for al").exit_code) == exit_code
    }
  })
}
