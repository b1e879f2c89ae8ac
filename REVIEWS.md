# Reviews

## 7 January 2027, at 9bd69d0

I read the code, and ran the built program on about 80 small files with odd notes, dates, adoptions
and markup, and on large families. These were sound:
- 2,500 random families with `--ancestors`, checked by a separate script: one entry for each
  descendant, every ancestor's life and marriage told, what the pointers tell, the name list, the
  links, no private note shared, and a family edition that ignores "public".
- Saving over the family file by its name, a symbolic link, a hard link or /dev/stdin is refused. A
  full disk is reported, and HTML is escaped.

I read how relatives are named, but didn't check that against a model of my own.

### Bugs, worst first

Each file is run as `tmp/main book FILE --for ann`, with `--share` in 1, 2 and 3.

**1. A public note gives a living person's birth date outright, with no warning.**

    person ann
      name: Ann Lee
      born: 17 March 1994
      public note: She was born on March seventeen, nineteen ninety-four.

The note should be left out and reported, by rule 3 and README.md ("unless that may give the birth
date"). It says "born" and states the date in `born:`, so it's no mere hint. It's printed, below
"This edition leaves out the birth dates of anyone who may still be living", and standard error is
empty. Each of these is printed too:
- "She was born in March, on the 17th." and "She was born on the 17th day of the month of March."
- "She was born on 17.iii.94." and "She was born in the spring of 94."
- "Born 17 March 0630 hrs." and "She was born on 17 March, 1500 miles from home."
- "Her birthday is St Patrick's Day." So are "She was born on Xmas Day", "on May Day", "on April
  Fool's Day", "on Bonfire Night" and "Christmas morning", with `born:` to match. NOTES.md says that
  naming "a day such as Christmas Day" takes a living person's note out.

A plain `note:` on Ann's dead father leaks too: "Ann arrived on 17.iii.94.", "Ann arrived on March
seventeen, nineteen ninety-four." and "Ann was born on 17 March, 1500 miles from home."

**2. After a blank line, part of a private note is read as a field, and shared.**

    person ann
      name: Ann Lee
      died: 1960
      private note: She was in prison.

        Note: the charge was bigamy.

Line 6 should be refused, as it is without the blank line. NOTES.md says that a line that's indented
under a note is a mistake if it reads like a field. The program exits with 0, and shares "the charge
was bigamy." With `born: 3 May 1990` in place of `died:`, a private note about her dog, and
`Died: 2004` as its second paragraph, Ann counts as dead and her birth date is shared.

**3. A public note about a man who died in 1920 is left out, though nobody in the file is living.**

    person ann
      name: Ann Lee
      born: 1850
      died: 1920
      public note: He was born the second of 8 children.

The ticket has it printed, and so does NOTES.md, since it has no date. It's left out, and reported
as "it might date the birth of someone who may be living". With "eight" it's printed. "He was born
at 4.30 in the morning." goes too, and so does "He kept a B&B until 1919.", which speaks of no birth.

**4. Some dates before an ancestor's birth make a book.**

    person mum
      name: Mum Lee
      born: 1950
    person ann
      name: Ann Lee
      parents: mum
    person tom
      name: Tom Lee
    marriage ann and tom
      divorced: 1895

It should be refused, as `married: 1895` is: "Nothing in a life can be before the birth of any
ancestor" (NOTES.md). The book says "They divorced in 1895." These pass too:
- `adoption tom by ann` with `adopted: 1895`, in place of the marriage.
- An undated marriage to a Tom who was born in 1800 and died in 1870, though "a couple's lives have
  to overlap". So does Ann's undated adoption of a Tom who died in 1940.

**5. A marriage that's typed twice is told twice.** Give Ann and Tom both `marriage ann and tom` and
`marriage tom and ann`, each with `married: 3 May 1976`, as someone working through each partner
might. By rule 5 the repeat should be pointed out, or at least told once. The book says "Ann married
Tom Lee on 3 May 1976. Ann married Tom Lee on 3 May 1976."

**6. A large family with many ancestors takes 30 seconds without `--from`.** This is minor, as few
files are so large.

    awk 'BEGIN {
      for (i = 1; i < 16384; i++) {
        printf "person p%d\n name: A Lee\n", i
        if (i < 8192) printf " parents: p%d p%d\n", 2 * i, 2 * i + 1
      }
      for (i = 1; i < 180000; i++)
        printf "person d%d\n name: D Lee\n parents: %s\n", i, (i > 2 ? "d" int(i / 3) : "p2")
    }' > big

README.md gives 2 to 3 seconds for 200,000 people. `book big --for p1` took 30, and with
`--from p8192` it wrote the same book in 1.3.

### For the owner to decide

README.md or NOTES.md allows each of these. I tried them all.

A sharing edition gives a living Ann's birth date away, with no report:
- Her dead twin Tom's birth date is printed, and their mother's public note says "Ann and Tom are
  her twins." Ann has no `born:`. A plain note on Tom that says "quadruplets" gets through too.
- Tom's public note says "He was Ann's twin", beside his birth date. Both have `born: 3 May 1994`,
  but no `parents:`. "He had a twin sister" is printed if she isn't in the file.
- A public note says "He died on the day that Ann was born", beside her grandfather's date of death,
  which is just her `born:`. It's the same for her mother, if Ann has no `born:`.
- Her dead husband's public note says "He and Ann were both born on 3 May 1954", which is his
  `born:`. She has none.
- Her public note says "She turned 21 on 17 March 2015", or her dead father's plain note says "He
  died on Ann's 16th, 17 March 2010". Her `born:` is 17 March 1994. "She is 32" is printed too.
- A plain note on her dead father says "Ann arrived on Christmas Day", or "Ann was born on Christmas
  Day, like her ancestor in 1850". Her `born:` is 25 December 1994.
- Her `born:` has 1894 for 1994, and no other date contradicts it.

A harmless public note is left out and reported, and there's no way to keep it:
- For a man who lived from 1850 to 1920, with nobody living in the file: "He had a twin sister, who
  died in 1935." and "He was born in Leeds and died there in 1920." The ticket asks for such notes.
- "He won 3 of 5 races." and "He retired in 1994.", if someone living was born on 3 May 1994.
- "He was born on Christmas Day 1850.", if someone living has that birthday. As a plain `note:` it's
  printed, so marking it public is what loses it.

Other words pass for a place:
- `died: 3 May 1920 in Leeds, according to family legend` is taken as exact, and gives "aged 70".
- `died: in good health` makes someone count as dead, so their birth date is shared.
  `divorced: in progress` makes a spouse "former".

A mother with no `sex:` has a father's limits, so she can give birth at 85, eleven months after her
death.

## 7 January 2027, second review, at 062341b

The code is as the review above saw it, so its six bugs stand, and aren't repeated here. I looked at
relatives' names, charts, `books`, people's names, dates that are missing, and the command line.
These were sound:
- 3,000 random families with true but vague dates, checked by a model of my own. None was refused.
  About 33,000 terms for relatives by birth were right, as were the charts, the exact ages, the
  doubt in brief dates, and the default `--from`. I tried adoptions and in-laws only by hand.
- `books` wrote a book for each grandchild, the same as `book` does. It won't save over the family
  file, or through a link that leads out of its folder.
- Wrong options, odd values of TZ, CR LF, UTF-16, a file given twice over, and a book as the input.
- A note of 30,000 lines, 40,000 notes, 5,000 children, 2,000 marriages, 300,000 mistakes and a loop
  of 200,000 ancestors each took under a second.

### Bugs, worst first

Each file is run as `tmp/main book FILE --for ann`, with `--share` in 1 and 2.

**1. A life can last over 125 years if it has no `born:`, so a slip shares a living birthday.**
Here 1890 is a slip for 1990.

    person mum
      name: Mum Lee
      sex: female
      died: 2024
    person ann
      name: Ann Lee
      parents: mum
      born: 3 May 1890

It should be refused, since Mum died 134 years after giving birth. By NOTES.md a lifetime is at most
125 years, and a birth has to be in the parent's. README.md lets a slip pass only "if no other date
contradicts it". The program exits with 0, reports nothing, and shares "Ann was born on 3 May 1890."
These pass too:
- In place of Mum's `died:`, a second child with `born: 1992`, or a marriage of hers in 1988.
- One person's own dates, as in "Ann married Tom Lee in 1790. Ann died in 1990."

**2. Someone who married in 1750 counts as living, and loses facts with no report.**

    person ann
      name: Ann Lee
      born: in Leeds
      died: after 1760 in York
      note: She kept bees.
    person tom
      name: Tom Lee
    marriage ann and tom
      married: 1750

She was "certainly born over 125 years ago", so by README.md she's dead and keeps all these facts.
By rule 8, any that she lost would be reported. The sketch is just "Ann Lee is you. Ann married Tom
Lee in 1750." Lines 3 and 4 go in silence, and line 5 is reported as "it might date the birth of
someone who may be living". It's the same for the father of someone who was born in 1730, if he has
`born: in Leeds` or `born: after 1700`. Early ancestors are often known only in this way.

**3. An undated first marriage is told after the second.**

    person ann
      name: Ann Lee
    person tom
      name: Tom Roe
      died: 1899
    person joe
      name: Joe Booth
    marriage ann and tom
    marriage ann and joe
      married: 1901

Tom should come first, as he does in the file, since he was dead by 1901. The book says "Ann married
Joe Booth in 1901. Ann married Tom Roe.", which reads as if he were her second husband. And for a
couple with an undated `partnership`, and then a `marriage` that ended, it says "Tom married Ann Roe
in 1950. They divorced in 1960. Tom and Ann Roe became partners." That reads as if they came together
again, though the same book calls him "your former spouse". NOTES.md puts undated children last, but
has no such rule for partnerships.

**4. Some names are cut in the wrong place, in the sketch and in the name list.** Give Ann
`died: 1900` and each of these names. By README.md the surname is the "last word before any `Jr.`,
`née Smith` or final part in brackets", so each should be listed under Lee, and called Ann or John.

| `name:` | The sketch says | It's listed as |
|-|-|-|
| Ann Lee née Smith (Nan) | Ann Lee née died in 1900. | Smith, Ann Lee née, (Nan) |
| Ann Lee (née Smith) (Nan) | Ann Lee (née died in 1900. | Smith), Ann Lee (née, (Nan) |
| Ann Lee Née Smith | Ann Lee Née died in 1900. | Smith, Ann Lee Née |
| John Lee (Jack) Jr. | John Lee died in 1900. | (Jack), John Lee, Jr. |
| John Lee jr. | John Lee died in 1900. | jr., John Lee |
| John /Lee/, Jr. | John Lee , Jr. is you. | Lee, John, , Jr. |

"Ann Lee née Smith" goes wrong too if its é is typed as e and an accent. And `name: Mrs Hartley`, for
a wife whose own name is lost, gives "Mrs died in 1900."

**5. A birth mother who joins in an adoption isn't the adopter's co-parent.** This is minor, as it
needs a couple with no `marriage` or `partnership`.

    person tom
      name: Tom Lee
    person sue
      name: Sue Roe
      note: She sang.
    person ann
      name: Ann Lee
      parents: sue
    adoption ann by sue and tom

By NOTES.md a descendant's co-parent gets a sketch, and a birth parent who's named in an adoption
counts as an adopter. Ann's sketch says "adopted by Sue Roe and Tom Lee", but Sue has no sketch, and
the list is headed "Adopted child of Tom Lee:". A test in src/tree.tests expects this. The reverse
happens with `adoption ann by tom` in 1940, and `adoption ann by sue` in 1950 after his death, if Sue
isn't a birth parent. They're "Adopted child of Tom Lee and Sue Roe:", and Sue is sketched in his
entry, as a partner would be.

**6. The reader's husband loses his tie by birth, if he has one by adoption too.** This is minor. Ann
and Tom are first cousins, her parent adopts him, and they marry. By NOTES.md, "if an adoption makes
a closer one, both are given". He's "your husband, and your brother by adoption", with no cousin.

### For the owner to decide

I tried each of these. README.md or NOTES.md allows it, or the program couldn't know better.
- A line that's indented under a dead person's `note:` is shared if it only nearly reads as a field,
  as "Private: she drank." and "private notes: she stole." do. So is "# he drank, keep quiet" at the
  end of a note's line.
- "She lived at", "# 12 High Street" and "until 1920.", on three lines of a note, give "She lived at
  until 1920." with no warning.
- Bug 2 of the first review needs no blank line if `private note:` is indented by a tab, and the
  "Note:" under it by eight spaces. That looks deeper in an editor whose tabs are four wide.
- `born: 3 May 1894`, for 1994, is shared though she married in 2018, at 124. Nothing limits the age
  at a marriage, so one at 2 passes as well. So do marrying one's own father, and being adopted by
  someone 60 years younger.
- `born: 3 May 1850 in Leeds +/- 2 years` is taken as exact, and gives "aged 70".
- `cat FILE | tmp/main book /dev/stdin --for lucy -o FILE` replaces the research file with the book.
- A note gains a full stop even after one in brackets, as in "(She hated it.).", or after a web
  address. README.md says that it's printed as it's typed.
