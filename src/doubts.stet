// Spots doubt that was typed as free text. "At a guess" and "in all likelihood" begin as places do.
import unicode
import ./dates

const phrases: List<Text> = [
  "guess", "guessed", "guessing", "guesswork", "estimate", "estimated", "reckon", "reckoning",
  "latest", "earliest", "at least", "the least", "very least", "at most", "the most", "very most",
  "at best", "a pinch", "a push", "a stretch", "near enough", "near as", "give or take",
  "more or less", "approx", "approximate", "approximately", "roughly", "circa", "thereabouts",
  "ish", "probably", "probable", "probability", "likely", "likelihood", "possibly", "perhaps",
  "maybe", "presumably", "presumed", "assumed", "supposedly", "allegedly", "apparently",
  "reportedly", "reputedly", "uncertain", "unsure", "not sure", "not certain", "unconfirmed",
  "unverified", "doubt", "doubtful", "think", "believe", "believed", "opinion", "my view",
  "in theory", "or so", "or about", "or before", "or after", "or earlier", "or later",
  "or the day", "or the next", "or the year", "about that", "around that", "about then",
  "around then", "abt", "abouts", "prob", "poss", "calc", "calculated", "tbc", "disputed",
  "in dispute", "in question", "questionable", "the outside",
]

// "Est" with a capital may be a place.
const marks: [Str; 5] = ["?", "~", "(est)", "(est.", " est."]

pub fn is_in(text: Str) -> Bool {
  plain = text.lower_ascii()
  words = unicode
    .split_where(plain, c => not unicode.is_letter(c) and not c.is_digit())
    .filter(word => not word.is_empty())
  spaced = " {words.join(" ")} "
  marks.any(mark => text.contains(mark))
    or offers_another_date(words)
    or (words.any(word => last_words.has(word)) and padded.any(phrase => spaced.contains(phrase)))
}

// With a space at each end, a phrase only matches whole words.
const padded: List<Text> = phrases.map(phrase => " {phrase} ")

// Most places have none of these, which saves looking for each phrase.
const last_words: Set<Text> = Set.of(phrases.map(phrase => "{phrase.cut_last(' ').1 else phrase}"))

// As in "3 May 1850 in Leeds, or 4 May".
fn offers_another_date(words: [Str]) -> Bool {
  for at, word in words {
    if word != "or" { continue }
    next = words.get(at + 1) else break
    if next[0].is_digit() or dates.parse_month(next) is not none { return true }
  }

  false
}

expect is_in(
  each("at a guess", "AT THE LATEST", "in Leeds (I think)", "in Leeds?", "at sea, or so")
)

expect is_in(each("in Leeds, or 4 May", "in Leeds or June"))
expect not is_in(each("at sea", "in Fishguard", "in Most", "in Leeds or York", "in Portland, OR"))
expect not is_in(each("in or near Leeds", "in Danzig, later Gdańsk", "at home after a fall"))
expect not is_in(each("in Grand Est.", "in Bucharest.", "in Tallinn (Estonia)"))
expect phrases.all(phrase => is_in("in Leeds, {phrase}"))
