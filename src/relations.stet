// Says what each person is to the reader, whether by descent or through a partner or a child.
import graph
import ./family { Family, Partnership, Person, Sex }
import ./kinship { Kinship }
import ./terms
import ./tree { Id }

// `text` is the person's nearest tie, and others are described by way of it. `also` is a second
// tie. `steps` counts the links from the reader, so that the nearest of several can be chosen.
data Tie { text: Text, steps: Int, also: Text? = none }

// Returns a phrase for each person, such as "your aunt" or "the husband of your aunt", or none if
// no tie is known. The reader's is "you".
pub fn to_reader(family: Family, reader: Id) -> List<Text?> {
  var ties = kin_ties(family, reader, "your")
  ties[reader] = Tie { text: "you", steps: 0 }

  partners = latest_partnerships(family.people[reader])
  for partner, partnership in partners {
    text = "your {partner_word(partnership, family.people[partner].sex)}"
    ties[partner] = Tie { text, steps: 1, also: ties[partner]?.text }
  }

  // Each pass builds on the ties that were found before it, and never replaces one.
  fill_by(edit ties, family, as_partner)
  for partner, partnership in partners {
    whose = "your {partner_word(partnership, family.people[partner].sex)}'s"
    fill_gaps(edit ties, kin_ties(family, partner, whose))
  }

  fill_by(edit ties, family, as_parent)
  fill_by(edit ties, family, as_child)
  fill_by(edit ties, family, as_partner)

  // Any longer chain would be too hard to follow in words.
  var phrases = ties.map(found => found.map(tie => tie.phrase()))
  for id in graph.reachable([reader], id => next_of_kin(family, id)).keys() {
    if phrases[id] is none { phrases[id] = "a more distant connection of yours" }
  }

  phrases
}

fn next_of_kin(family: Family, id: Id) -> List<Id> {
  partners = family.people[id].partnerships.map(link => link.partner)
  family.tree.parents[id].map(parent => parent.id) + family.tree.children[id] + partners
}

fn Tie.phrase(self) -> Text {
  if @also is some(other) { "{@text}, and {other}" } else { @text }
}

fn fill_gaps(edit ties: List<Tie?>, take more: List<Tie?>) {
  for id, tie in take more {
    if ties[id] is none { ties[id] = tie }
  }
}

// A pass over those who have no tie yet.
fn fill_by(edit ties: List<Tie?>, family: Family, find: fn(Family, [Tie?], Id) -> Tie?) {
  more =
    List.filled_by(ties.size, id => if ties[id] is none { find(family, ties, id) } else { none })
  fill_gaps(edit ties, more)
}

fn kin_ties(family: Family, center: Id, whose: Str) -> List<Tie?> {
  kinships = kinship.to_reader(family.tree, center)
  List.filled_by(kinships.size, id => kin_tie(kinships[id], family.people[id].sex, whose))
}

fn kin_tie(found: Kinship, sex: Sex, whose: Str) -> Tie? {
  if found.by_adoption is some(kin) {
    return Tie {
      text: "{whose} {terms.words(kin, sex)} by adoption",
      steps: kin.up + kin.down,
      also: found.by_birth.map(born => "{whose} {terms.words(born, sex)} by birth"),
    }
  }

  kin = try found.by_birth
  Tie { text: "{whose} {terms.words(kin, sex)}", steps: kin.up + kin.down }
}

// If a couple parted and came together again, their last partnership says what they are now.
fn latest_partnerships(person: Person) -> Map<Id, Partnership> {
  couples = person.partnerships.group_by(link => link.partner)
  Map.of_pairs(couples.map((partner, links) => (partner, standing(links))))
}

// A partnership that became a marriage has no end of its own, so it only counts if it's certainly
// from after the divorce.
fn standing(links: [Partnership]) -> Partnership {
  marriages = links.filter(link => link.is_marriage)
  since = links.filter(link => {
    not link.is_marriage
      and marriages.all(past => past.end is some(end) and end.is_certainly_before(link.start))
  })

  latest(if since.is_empty() { marriages } else { since })
}

// The links are sorted, but with vague dates or none their order is only a guess.
fn latest(links: [Partnership]) -> Partnership {
  open = links.last_where(link => {
    link.end is none
      and not links.any(other => other.end is some(end) and link.start.is_certainly_before(end))
  })

  open else links.last_where(link => link.end is not none) else panic("the couple have a record")
}

fn partner_word(partnership: Partnership, sex: Sex) -> Text {
  word = if partnership.is_marriage {
    terms.by_sex(sex, "wife", "husband", "spouse")
  } else {
    "partner"
  }

  if partnership.end is none { word } else { "former {word}" }
}

fn as_partner(family: Family, ties: [Tie?], id: Id) -> Tie? {
  person = family.people[id]
  latest_partnerships(person)
    .filter_map(
      (partner, partnership) => by_way_of(ties[partner], partner_word(partnership, person.sex))
    )
    .min_by(tie => tie.steps)
}

fn as_parent(family: Family, ties: [Tie?], id: Id) -> Tie? {
  word = terms.parent_word(family.people[id].sex)
  family.tree.children[id]
    .filter_map(child => {
      kind = if family.tree.is_adopted_by(child, id) {
        "adoptive "
      } else if family.people[child].adoptions.is_empty() {
        ""
      } else {
        "birth "
      }

      by_way_of(ties[child], "{kind}{word}")
    })
    .min_by(tie => tie.steps)
}

fn as_child(family: Family, ties: [Tie?], id: Id) -> Tie? {
  word = terms.child_word(family.people[id].sex)
  family.tree.parents[id]
    .filter_map(
      parent => by_way_of(
        ties[parent.id],
        if parent.link is :birth { word } else { "adopted {word}" },
      )
    )
    .min_by(tie => tie.steps)
}

fn by_way_of(relative: Tie?, role: Str) -> Tie? {
  tie = try relative
  Tie { text: "the {role} of {tie.text}", steps: tie.steps + 1 }
}
