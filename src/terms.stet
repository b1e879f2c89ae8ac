// The English for a relationship, such as "second cousin once removed".
import ./family { Sex }
import ./kinship { Kin }

// `greats` counts the times that "great" is said.
pub type Term =
  | oneself
  | parent
  | child
  | sibling
  | grandparent(greats: Int)
  | grandchild(greats: Int)
  | aunt_or_uncle(greats: Int)
  | niece_or_nephew(greats: Int)
  | cousin(degree: Int, removed: Int)

pub fn term(up: Size, down: Size) -> Term {
  claim means(result, up, down)

  match (up, down) {
    (0, 0) => :oneself
    (1, 0) => :parent
    (0, 1) => :child
    (1, 1) => :sibling
    (_, 0) => :grandparent(up - 2)
    (0, _) => :grandchild(down - 2)
    (_, 1) => :aunt_or_uncle(up - 2)
    (1, _) => :niece_or_nephew(down - 2)
    else => :cousin(min(up, down) - 1, (up - down).abs())
  }
}

// What a dictionary says of each term. First cousins share grandparents, second cousins share
// great-grandparents, and each remove puts one of the two a generation further down.
spec fn means(named: Term, up: Int, down: Int) -> Bool {
  match named {
    :oneself => up == 0 and down == 0
    :parent => up == 1 and down == 0
    :child => up == 0 and down == 1
    :sibling => up == 1 and down == 1
    :grandparent(greats) => greats >= 0 and up == 2 + greats and down == 0
    :grandchild(greats) => greats >= 0 and up == 0 and down == 2 + greats
    :aunt_or_uncle(greats) => greats >= 0 and up == 2 + greats and down == 1
    :niece_or_nephew(greats) => greats >= 0 and up == 1 and down == 2 + greats
    :cousin(degree, removed) => degree >= 1
      and removed >= 0
      and ((up == degree + 1 and down == up + removed)
        or (down == degree + 1 and up == down + removed))
  }
}

// Two relatives who compare their books never find that the terms disagree.
pub proof fn books_agree(up: Size, down: Size) {
  claim match term(up, down) {
    :oneself | :sibling | :cousin(_, _) => term(down, up) == term(up, down)
    :parent => term(down, up) is :child
    :child => term(down, up) is :parent
    :grandparent(greats) => term(down, up) == :grandchild(greats)
    :grandchild(greats) => term(down, up) == :grandparent(greats)
    :aunt_or_uncle(greats) => term(down, up) == :niece_or_nephew(greats)
    :niece_or_nephew(greats) => term(down, up) == :aunt_or_uncle(greats)
  }
}

pub fn words(kin: Kin, sex: Sex) -> Text {
  half = if kin.is_half { "half-" } else { "" }
  match term(kin.up, kin.down) {
    :oneself => "self"
    :parent => parent_word(sex)
    :child => child_word(sex)
    :sibling => "{half}{by_sex(sex, "sister", "brother", "sibling")}"
    :grandparent(greats) => "{great(greats)}grand{parent_word(sex)}"
    :grandchild(greats) => "{great(greats)}grand{child_word(sex)}"
    :aunt_or_uncle(greats) => either(sex, "{half}{great(greats)}", "aunt", "uncle")
    :niece_or_nephew(greats) => either(sex, "{half}{great(greats)}", "niece", "nephew")
    :cousin(degree, removed) =>
      "{if kin.is_half { "half " } else { "" }}{ordinal(degree)} cousin{removal(removed)}"
  }
}

pub fn by_sex(sex: Sex, female: Str, male: Str, neutral: Str) -> Text {
  match sex {
    :female => female
    :male => male
    :unstated => neutral
  }
}

pub fn parent_word(sex: Sex) -> Text { by_sex(sex, "mother", "father", "parent") }
pub fn child_word(sex: Sex) -> Text { by_sex(sex, "daughter", "son", "child") }

// For the terms that English has no neutral word for.
fn either(sex: Sex, prefix: Str, female: Str, male: Str) -> Text {
  by_sex(sex, "{prefix}{female}", "{prefix}{male}", "{prefix}{female} or {prefix}{male}")
}

fn great(count: Int) -> Text {
  if count <= 3 { "great-".repeat(count) } else { "{count}-times-great-" }
}

fn removal(count: Int) -> Text {
  match count {
    0 => ""
    1 => " once removed"
    2 => " twice removed"
    3..=10 => " {cardinals[count - 3]} times removed"
    else => " {count} times removed"
  }
}

const cardinals: [Str; 8] = ["three", "four", "five", "six", "seven", "eight", "nine", "ten"]

const ordinals: [Str; 12] = [
  "first", "second", "third", "fourth", "fifth", "sixth", "seventh", "eighth", "ninth", "tenth",
  "eleventh", "twelfth",
]

pub fn ordinal(number: Int) -> Text {
  require number >= 1

  if ordinals.get(number - 1) is some(word) { return word }
  suffix = match (number / 10 % 10, number % 10) {
    (1, _) => "th"
    (_, 1) => "st"
    (_, 2) => "nd"
    (_, 3) => "rd"
    else => "th"
  }

  "{number}{suffix}"
}
