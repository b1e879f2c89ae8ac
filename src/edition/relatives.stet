// Works out what one person's facts give away about the births of their close relatives.
part of edition

// Those of a person's own dates that name the birth year of a child, brother or sister who may be
// living. They may belong to a twin, or to a mother who died of childbirth.
fn Secrets.dates_in_family_of(self, whole: Family, id: Id) -> List<Date> {
  claim every date: Date {
    if has_date(whole.people[id], date) and @is_family_birth(whole.tree, id, date) {
      result.has(date)
    }
  }

  person = whole.people[id]
  household = whole.tree.parents[id].map(parent => parent.id) + [id]
  var own = person.adoptions.filter_map(adoption => adoption.event.date)
  if person.birth.date is some(born) { own.push(born) }
  if person.death?.date is some(died) { own.push(died) }
  own.filter(
    date => date.periods()
      .any(period => household.any(parent => @years_by_parent.has((parent, period.year))))
  )
}

// Whether a note about `id` may say that someone living was born on a date that's printed, as their
// twin's birth or their mother's death. That date stays, since a note mustn't change anything else.
fn Secrets.ties_birth_to_date(self, whole: Family, id: Id, text: Str, this_year: Int) -> Bool {
  parents = whole.tree.parents[id].map(parent => parent.id)
  if clues.speaks_of_twin(text) {
    for other in parents.flat_map(parent => copy whole.tree.children[parent]) {
      for (child, twin) in [(id, other), (other, id)] {
        born = whole.people[twin].birth.date else continue
        if @may_show_birth(whole, child, twin, born, this_year) { return true }
      }
    }
  }

  if not clues.speaks_of_childbirth(text) { return false }
  pairs = parents.map(parent => (id, parent)) + whole.tree.children[id].map(child => (child, id))
  pairs.any(((child, parent)) => {
    whole.people[parent].sex is not :male
      and whole.people[parent].death?.date is some(died)
      and @may_show_birth(whole, child, parent, died, this_year)
  })
}

// Whether the child may be living, and may have been born on this date of a relative's, which the
// edition prints.
fn Secrets.may_show_birth(
  self,
  whole: Family,
  child: Id,
  relative: Id,
  date: Date,
  this_year: Int,
) -> Bool {
  if whole.people[child].birth.date is some(born)
      and (born.is_certainly_before(date) or date.is_certainly_before(born)) {
    return false
  }

  not @is_dead[child]
    and not date.is_certainly_before_year(this_year - longest_life_years)
    and @is_dead[relative]
    and not @dates_in_family_of(whole, relative).has(date)
}
