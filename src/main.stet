// The familybook command. This is the only module that touches files or the clock.
import cli
import io
import system
import time
import zone
import ./book { Book }
import ./clues
import ./edition { Edition }
import ./family { Family }
import ./family_file
import ./plain_text
import ./tree { Id }
import ./web_page

// Turns a file of relatives into a numbered family book.
data Options {
  from: Text?,             // whose descendants to list (by default, the ancestor who has the most)
  ancestors: Bool,         // add a part that has every ancestor of the reader
  share: Bool,             // make an edition for sharing, without the birth dates of the living
  format: Format = :text,  // html is for printing, or for reading in a browser
  command: Command,
}

table Format | extension: Str {
  text       | "txt"
  html       | "html"
}

type Command =
  | book(file: cli.File, OneBook)     // write a book for one reader
  | books(file: cli.File, ManyBooks)  // write a book for each grandchild

data OneBook {
  reader: Text,    // who the book is for
  out: cli.File?,  // where to save it (by default, it's printed)
}

data ManyBooks {
  grandparent: Text,  // whose grandchildren the books are for
  into: cli.File,     // the folder to save them in
}

Options is cli.Cli {
  from as "--from ID", format as "--format", command as "COMMAND"
}

OneBook is cli.Cli { reader as "--for ID", out as "-o --out FILE" }

ManyBooks is cli.Cli {
  grandparent as "--grandchildren-of ID", into as "--into FOLDER"
}

table Failure      | exit_code: u8 {
  mistakes_in_file | 1
  bad_request      | 2
  write_failed     | 3
}

data Stop { failure: Failure, message: Text }

fn stop(failure: Failure, message: Str) -> Stop {
  Stop { failure, message: "familybook: {message}" }
}

// The day where the computer is. A time zone that it doesn't know counts as UTC.
fn local_date(now: Moment) -> time.Date {
  here = zone.local(system.time_zone()) catch _ { zone.Zone.new_utc() }
  here.to_local(now).date
}

// The family file, as it was read.
data Source { path: Path, contents: List<u8> }

fn read_source(file: cli.File) -> Source {
  contents = io.read(file.path()) catch e { fail stop(:bad_request, "{e}") }
  Source { path: file.path(), contents }
}

fn load_edition(file: cli.File, contents: [u8], options: Options) -> Edition {
  claim if succeeds { result.is_for_sharing == options.share }

  now = Clock.now()
  whole = family_file.read(contents, local_date(now)) catch mistakes {
    lines = mistakes.list.map(mistake => "{file.text()}:{mistake.line}: {mistake.message}")
    fail Stop { failure: :mistakes_in_file, message: lines.join("\n") }
  }

  if not options.share { return edition.for_family(whole) }

  // This goes by UTC, so that what's withheld doesn't depend on where the edition is made.
  this_year = time.date(now).year
  shared = edition.for_sharing(whole, this_year)
  for line in shared.lines_left_out(whole, this_year) {
    io.print_error(
      "{file.text()}:{line}: left out, as it might date the birth of someone who may be living"
    )
  }

  shared
}

fn find_person(family: Family, key: Str) -> Id {
  family.find(key) else fail stop(:bad_request, "nobody has the ID {key}")
}

fn choose_founder(family: Family, options: Options, descendant: Id) -> Id {
  if options.from is some(key) {
    find_person(family, key)
  } else {
    family.tree.chief_ancestor(descendant)
  }
}

fn render(composed: Book, format: Format) -> Text {
  match format {
    :text => plain_text.render(composed)
    :html => web_page.render(composed)
  }
}

// Only a plain file is read, since reading a pipe or a terminal would wait for input.
fn holds(path: Path, contents: [u8]) -> Bool {
  claim never uses files except [io.stat, io.read]

  found = io.stat(path) else return false
  found.kind is :file and found.size == contents.size and io.read(path) == contents
}

// Every book is written through here. With no `out`, it's printed.
fn deliver(text: Str, out: Path?, source: Source) {
  // A book is only saved to a file that was just found not to be the family file, and not to hold
  // its text. The text is all that's known of a file that was piped in.
  claim before io.save_or_print(target, _) {
    target is none
      or (target is some(path)
        and io.is_same_file(path, source.path) returned false
        and holds(path, source.contents) returned false)
  }

  claim never uses files except [io.is_same_file, holds, io.save_or_print]

  if out is some(path) {
    is_source = (io.is_same_file(path, source.path) or holds(path, source.contents)) catch e {
      fail stop(:write_failed, "{e}")
    }

    if is_source {
      fail stop(:bad_request, "the book would overwrite the family file")
    }
  }

  io.save_or_print(out, add => add(text)) catch e { fail stop(:write_failed, "{e}") }
}

fn write_one(file: cli.File, options: Options, request: OneBook) {
  claim before book.compose(facts, _, _, _) { facts.is_for_sharing == options.share }
  claim before deliver(_, _, guarded) {
    identical(guarded.path, file.path()) and load_edition(contents: guarded.contents) returned _
  }

  source = read_source(file)
  chosen = load_edition(file, source.contents, options)
  reader = find_person(chosen.family, request.reader)
  founder = choose_founder(chosen.family, options, reader)
  deliver(
    render(book.compose(chosen, founder, reader, options.ancestors), options.format),
    request.out?.path(),
    source,
  )
}

fn write_many(file: cli.File, options: Options, request: ManyBooks) {
  claim before book.compose(facts, _, _, _) { facts.is_for_sharing == options.share }
  claim before deliver(_, _, guarded) {
    identical(guarded.path, file.path()) and load_edition(contents: guarded.contents) returned _
  }

  source = read_source(file)
  chosen = load_edition(file, source.contents, options)
  grandparent = find_person(chosen.family, request.grandparent)
  readers = chosen.family.tree.grandchildren(grandparent)
  if readers.is_empty() {
    fail stop(:bad_request, "{request.grandparent} has no grandchildren")
  }

  // All the books have one founder, so that cousins see the same numbers.
  founder = choose_founder(chosen.family, options, grandparent)
  folder = request.into.path()
  io.make_folders(folder) catch e { fail stop(:write_failed, "{e}") }
  for reader in readers {
    // An ID has no dot, so a family edition can never take the name of one for sharing.
    mark = if chosen.is_for_sharing { ".shared" } else { "" }
    key = chosen.family.people[reader].key
    name = "{key}{mark}.{options.format.extension}"
    text = render(book.compose(chosen, founder, reader, options.ancestors), options.format)
    deliver(text, "{folder}/{name}", source)
    Console.print(name)
    if chosen.is_for_sharing and not clues.in_text(key).is_empty() {
      io.print_error("familybook: rename {name} before you share it, if that's a date of birth")
    }
  }
}

fn main() -> u8 {
  claim never uses files except [io.read, io.make_folders, system.time_zone, deliver]

  options = cli.read<Options>("familybook") catch e { return cli.report(e) }
  match options.command {
    :book(file, request) => write_one(file, options, request)
    :books(file, request) => write_many(file, options, request)
  } catch stopped {
    io.print_error(stopped.message)
    return stopped.failure.exit_code
  }

  0
}
