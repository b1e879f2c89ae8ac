// Lists the lines of the family file that a sharing edition doesn't have in full.
part of edition

// The lines that lost something, once each and in order. Private notes aren't among them, and nor
// are the births, deaths and adoptions of those who may be living.
pub fn Edition.lines_left_out(self, whole: Family, this_year: Int) -> List<Int> {
  claim every id in 0..whole.people.size {
    if is_known_dead(whole, id, this_year) {
      id < @family.people.size and is_kept_or_listed(whole.people[id], @family.people[id], result)
    }
  }

  // Nobody's note goes in silence, whether they're living or dead, unless it's a private one.
  claim every id in 0..whole.people.size {
    id < @family.people.size
      and are_notes_kept_or_listed(whole.people[id], @family.people[id], result)
  }

  is_dead = living.known_dead(whole, this_year)
  var lines = List<Int>()
  if whole.title is some(title) and @family.title is none { lines.push(title.line) }
  for id, person in whole.people {
    invariant every done in 0..id {
      if is_known_dead(whole, done, this_year) {
        done < @family.people.size
          and is_kept_or_listed(whole.people[done], @family.people[done], lines)
      }
    }

    invariant every done in 0..id {
      done < @family.people.size
        and are_notes_kept_or_listed(whole.people[done], @family.people[done], lines)
    }

    lines.append(lines_lost(person, @family.people[id], is_dead[id]))
  }

  // Both partners have a marriage's lines.
  Set.of(lines).keys().sorted()
}

fn lines_lost(known: Person, shared: Person, is_dead: Bool) -> List<Int> {
  claim if is_dead { is_kept_or_listed(known, shared, result) }
  claim are_notes_kept_or_listed(known, shared, result)

  kept_notes = Set.of(shared.occupations + shared.notes)
  kept_events = Set.of(family.all_events(shared))
  notes = (known.occupations + known.notes).filter(note => note.mark is not :private)
  events = if is_dead { family.all_events(known) } else { family.partnership_events(known) }

  notes.filter(note => not kept_notes.has(note)).map(note => note.line)
    + events.filter(event => not kept_events.has(event)).map(event => event.line)
}
