// People's names, and where their surnames are.
import text_search

// Any of the three may be empty, but not all.
pub data Name { before: Text = "", surname: Text = "", after: Text = "" }

const suffixes: List<Text> = ["Jr", "Jr.", "Sr", "Sr.", "II", "III", "IV"]

// The surname is the part between slashes, or else the last of several words before any aside.
pub fn parse(text: Str) -> Name? {
  name = match text.split('/').list() {
    [whole] => guess_surname(whole.words().list())
    [before, surname, after] => Name {
      before: before.trim(),
      surname: surname.trim(),
      after: after.trim(),
    }
    else => return none
  }

  if name.full().is_empty() { none } else { name }
}

fn guess_surname(words: [Str]) -> Name {
  size = aside_start(words) else words.size
  if size < 2 { return Name { before: words.join(" ") } }
  has_suffix = size > 2 and suffixes.any(suffix => suffix == words[size - 1])
  at = size - if has_suffix { 2 } else { 1 }
  Name {
    before: words[..at].join(" "),
    surname: words[at].trim_suffix(","),
    after: words[at + 1..].join(" "),
  }
}

// Where the "(née Smith)" or "née Smith" that ends a name begins.
fn aside_start(words: [Str]) -> Int? {
  last = try words.last()
  if last.ends_with(")") or last.ends_with("]") {
    return words.find_last_where(word => word.starts_with("(") or word.starts_with("["))
  }

  words[..words.size - 1].find_where(word => word is "née" | "nee")
}

fn join_present(parts: [Str], separator: Str) -> Text {
  parts.filter(part => not part.is_empty()).join(separator)
}

pub fn Name.full(self) -> Text { join_present([@before, @surname, @after], " ") }

// What a sketch calls the person once it has introduced them.
pub fn Name.familiar(self) -> Text {
  if @before.is_empty() { @full() } else { @before }
}

// As in "Hartley, Thomas, Jr.".
pub fn Name.surname_first(self) -> Text { join_present([@surname, @before, @after], ", ") }

// Orders names by surname and then by the rest, whatever their case and accents.
pub fn Name.sort_key(self) -> List<Text> {
  [@surname[..], @before[..], @after[..]]
    .filter(part => not part.is_empty())
    .map(part => text_search.fold(part))
}

fn listed(text: Str) -> Text? { (try parse(text)).surname_first() }

expect listed("Mary Ann Lee") == "Lee, Mary Ann"
expect listed("Anna /van der Berg/") == "van der Berg, Anna"
expect listed("John Smith, Jr.") == "Smith, John, Jr."
expect listed("Mary Ann //") == "Mary Ann"
expect listed("Ann (Nancy)") == "Ann (Nancy)"
expect listed("Mary") == "Mary"
expect parse("/Wang/ Mei")?.full() == "Wang Mei"
expect parse(each("", "//", "Anna /Berg", "a/b/c/d")) is none

test "what follows a surname is printed, and isn't taken for part of the name" {
  given = each("Ann", "Mary Ann", "Ann (Nancy)")
  suffix = each("", " Jr.", " III")
  aside = each("", " (Nan)", " (née Smith)", " [the elder]", " née Smith", " nee van Dam")
  name = parse("{given} Lee{suffix}{aside}") else panic("it's a name")
  expect name.full() == "{given} Lee{suffix}{aside}"
  expect name.familiar() == given and name.surname == "Lee"
}

test "names sort by surname, whatever their case and accents" {
  in_order = [
    "Zoe Abel", "Ann /de Wit/", "Bo Éloi", "Al Evans", "Zed Lee", "Al /Lee Smith/", "Mary",
  ]
  expect in_order.map(text => parse(text)?.sort_key() else []).is_sorted()
}
