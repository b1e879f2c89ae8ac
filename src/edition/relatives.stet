// Works out what one person's facts give away about the births of their close relatives.
part of edition

// Whether a date of this person's names the birth year of a child, brother or sister who may be
// living. It may belong to a twin, or to a mother who died of childbirth.
fn Secrets.names_relatives_birth_year(self, tree: Tree, id: Id, date: Date) -> Bool {
  claim if @is_family_birth(tree, id, date) { result }

  date.periods().any(period => {
    @years_by_parent.has((id, period.year))
      or tree.parents[id].any(parent => @years_by_parent.has((parent.id, period.year)))
  })
}

// Whether a note about `id` may say that someone living was born on a date that's printed, as their
// twin's birth or their mother's death. That date stays, since a note mustn't change anything else.
fn Secrets.points_to_printed_date(self, whole: Family, id: Id, text: Str) -> Bool {
  parents = whole.tree.parents[id].map(parent => parent.id)
  if birth_talk.speaks_of_twin(text) {
    for other in parents.flat_map(parent => copy whole.tree.children[parent]) {
      for (child, twin) in [(id, other), (other, id)] {
        born = whole.people[twin].birth.date else continue
        if @may_show_birth(whole, child, twin, born) { return true }
      }
    }
  }

  if not birth_talk.speaks_of_childbirth(text) { return false }
  pairs = parents.map(parent => (id, parent)) + whole.tree.children[id].map(child => (child, id))
  pairs.any(((child, parent)) => {
    whole.people[parent].sex is not :male
      and whole.people[parent].death?.date is some(died)
      and @may_show_birth(whole, child, parent, died)
  })
}

// Whether the child may be living, and may have been born on this date of a relative's, which the
// edition prints.
fn Secrets.may_show_birth(self, whole: Family, child: Id, relative: Id, date: Date) -> Bool {
  if whole.people[child].birth.date is some(born)
      and (born.is_certainly_before(date) or date.is_certainly_before(born)) {
    return false
  }

  not @is_dead[child]
    and not date.is_certainly_before_year(@cutoff_year)
    and @is_dead[relative]
    and not @names_relatives_birth_year(whole.tree, relative, date)
}
