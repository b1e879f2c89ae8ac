# Notes

## Rules that must always hold
1. Every descendant gets one "No." and one full entry. Someone who descends through two lines is
   cross-referenced from the other.
2. With `--ancestors`, every ancestor, by birth or adoption, owns exactly one number, n, and their
   birth parents are at 2n or 2n + 1.
3. With `--ancestors`, every ancestor's life is told somewhere in the book, and the ancestors' part
   never tells one again.
4. What the book calls a relative is what they really are to the reader.
5. No part of a book prints a date that I'm not sure of as if I were, or an age that's worked out
   from one.
6. No part of a sharing edition gives the birth date of anyone who may still be living, has any of a
   private note, or withholds less than README.md and the rules below say. Marking a note public
   never overrules that.
7. A sharing edition tells me of every fact about the dead that it leaves out, apart from private
   notes.
8. Marking a note public changes nothing in a family edition, and nothing but that note in a sharing
   edition's pages.
9. A mistake in my file, such as a parent who is certainly too old or too young, is pointed out by
   its line, and never makes a book.
10. A file whose dates could all be true is never refused for its dates.
11. My research file is never overwritten.

## Other rules

### Lines of the family file
- A field that's left blank counts as not given. IDs ignore case.
- All three kinds of note keep the file's order.
- A line that's indented under a note is a mistake if it reads like a record (`person b`) or a field
  (`died: young`), or begins as `#12` does. Any other that begins with `#` is a comment. After a
  blank line, anything but a comment is a mistake there. A tab counts as eight spaces.
- The next field after a note is a mistake too if neither line's indentation begins with the
  other's, as with a tab against spaces.
- A `title:` that's indented under a record is a mistake, since it may be a person's title.
- A comment after a field's value is a mistake, except in a note, where it's printed. So is a line
  break other than LF or CR LF in the middle of a line.

### Dates and places
- A year has four digits, and can't be part of a name or a place. 3/4/1921 and 1921.. are refused. A
  name can't have a short date either, such as 3/5/90, or the person's own birth date in any form
  that a note would be left out for, such as 19900503.
- A place may be any words, such as "at home after a fall", apart from those on the list of doubts.
  Doubt after a date is refused even if it's about the place, since the two can't be told apart.
- With no date, a death, divorce or separation that has "unknown" or a word of doubt is a mistake,
  since it may not have happened. The exception is "died: unknown" by itself.
- "About" allows ten years either way, when deciding who may be living and which dates clash.
- An age at death is "about" unless both days are known. There's none for a date with "before",
  "after" or "between".

### Facts that clash
- Nobody can be their own ancestor.
- A date is a mistake if it names a day, a month or a year that hasn't begun, even with "before" or
  at either end of a "between". Today is the day in the computer's time zone, or in UTC if that zone
  isn't known.
- An event has to be in the person's lifetime, which is at most 125 years. A birth or an adoption
  has to be in the parent's lifetime too, though a birth may be up to a year after the death of a
  parent who isn't female. Nothing in a life can be before the birth of any ancestor, and a couple's
  lives have to overlap, as do those of a child and their adopter.
- A birth is a mistake if it's certainly less than 10 years after a birth parent's, or more than 70
  after a female one's, or more than 100 after any other's. Just the two dates of birth are
  compared. It's reported by the child's line, and names the parent. An adopter may be any age.
- A birth date that's missing or vague is a mistake if no day that it allows, up to today, would
  pass those rules, with everyone else's dates as typed. It's reported by the `person` line.
- Dates that clash as they're typed are reported once the other mistakes are mended, and births that
  no day fits are reported after that.

### Descendants
- Adopted children are descendants, and are marked as adopted.
- Someone with two lines of descent is numbered in the shorter, or else under the parent with the
  lower number.
- Children are numbered eldest first. Those with no birth date come last, in the file's order. A
  sharing edition has the same numbers, so it does show who is older.
- A descendant's partner or co-parent gets a sketch in that descendant's entry, and no "No.".

### The ancestors' part
- `--ancestors` adds a part just before the name list, and a last paragraph to "How to read this
  book", unless the reader has no parents or adopters.
- Birth parents take 2n and 2n + 1 in the order male, sex not given, female, and otherwise as in
  `parents:`. A lone parent is odd if female, and else even. Someone on several lines owns their
  lowest number, and their parents are numbered from that one alone.
- Each adopter's series is finished before the next begins: B to Z, then AA, AB and so on. Adopters
  are taken in order of the adopted person's number, and then as the `adoption` lines name them,
  whatever their dates. An earlier series counts as lower.
- The part is in order of number, without A1. Series A has a heading for each generation, and the
  others share one. An ancestor who has a sketch already gets "see No. 2", or for a partner "see
  under No. 2", the first entry with their sketch. Any other gets a sketch with their partnerships,
  and nothing after it. A number that its person doesn't own gets "see A8".
- A "see under" goes on to tell each of the ancestor's partnerships that no sketch tells, as an
  ancestor's sketch would. If both partners have a "see under", both tell it.
- A name in an ancestor's sketch has its "No.", or else any number that the person owns.
- In HTML, each "see" in the part links to its entry.

### The name list
- It has everyone that the book names, and nobody else in the file. In HTML, each number links to
  its entry.
- With the ancestors' part, an ancestor's row ends with the number that they own, which replaces "at
  the front". Someone with no number of either kind gets the ancestors' sketches that name them, as
  in "under No. 3; under A6", and a "see under" that names them counts as a sketch. The reader's row
  never has either.
- With that part, namesakes with no "No." in their row come last, in order of their first number,
  apart from the reader.

### What relatives are called
- Only the closest relationship by birth is given, and an ancestor or a descendant is always called
  that. If an adoption makes a closer one, both are given.
- "Half" is only said when both people have two known parents and share just one. Two people who
  have just the same adopters are never half through them, and nor are those who are related through
  that pair. A birth parent who's named in an adoption counts as an adopter, but a tie by birth
  stays half.
- An in-law is described through a relative, as in "the husband of your aunt". Someone who is
  further off is "a more distant connection of yours". "No known tie" means that no chain of
  parents, children and partners leads to them.
- A couple who married are called husband or wife, or former, unless they certainly became partners
  again after their divorce. A record with no end stands unless a later one certainly ended.

### What a sharing edition withholds
- Someone counts as dead just if their death is recorded, or one of these was certainly over 125
  years ago, by the year in UTC. "After" proves nothing, and "died: after 1990" isn't a recorded
  death.
  - Their birth, the start or end of their marriage or partnership, or an adoption of or by them.
  - Any such event of a descendant by birth, or that descendant's death.
  - The year after a birth parent's death.
- Anyone else may be living, and loses a "died: after" along with what README.md lists.
- A *clue* is the birth year of someone who may be living, in full or as in '90 and 3/5/90, or their
  birthday without a year, as in "3 May". Any title, note, occupation or place with one is left out.
- *Unmarked text* is the title, a `note:`, an occupation or a place. It's also left out if it speaks
  of a birth ("born", "birthday", "twin" and the like), unless it gives a year, and all its dates
  are in full and over 125 years ago. A place has its event's date as its year.
- A date of birth, death or adoption is withheld if it names the birth year of a child, brother or
  sister who may be living, even with "about" or "after", and even if they're so by adoption. It
  may be a twin's, or that of a death from childbirth.
- The dead lose nothing but their private notes and what these rules and the next ones pick out.
- What's left out is reported by the line that has the fact, once, and in order of line. That covers
  the title, notes, occupations, the places of anyone's marriage or partnership, and the date or
  place in a `born:`, `died:` or `adopted:` of someone known to be dead.

### Public notes in a sharing edition
- One about someone who may be living is left out if it has the whole word "born", "birth",
  "birthday", "birthdate" or "dob", in any case. So is one with a day and month from their own
  `born:`, whatever year is with it, as in "17 March 2015", 17/3/2015, 20150317 or "Christmas Day".
- Otherwise a public note with no clue may speak of a birth. It's then left out only if it may date
  that of someone living:
  - It has a date, other than a full year over 125 years ago or the birth date that's printed for
    its own person. That date is no exception if it's within 125 years and the note says "twin" or
    "triplet".
  - It names a day such as Christmas Day, and its person may be living, or that's the birthday of
    someone who may be.
  - It says "twin" or "triplet", and of its person and a brother or sister, one may be living and
    may have been born on the birth date that's printed for the other.
  - It says "birth", "childbirth" or "childbed", and of its person and a child or parent, the child
    may be living and may have been born on the date of death that's printed for a parent who isn't
    male.

### Saving books
- `books` names each file after the grandchild's ID, as lucy.txt or lucy.shared.txt. With `--share`,
  it warns of an ID with a date in it. If it can't print its list of the files, it exits with 101.
- Both commands replace a book that's already there. A file that's just as long as the family file,
  but can't be read, isn't replaced, and the exit code is 3.
- `books` stops at the first file that it won't replace, and keeps the books that it has saved.
