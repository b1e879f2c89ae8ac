// The part of a book that --ancestors adds.
part of book

// In the ancestors' part, this stands in for a life that's told elsewhere. `see` has the words of
// the link, as in "see No. 2", and `more` has any sentences that follow it, after a space.
pub data Pointer { text: Text, see: Text, target: Target, more: Text = "" }

// There's an entry for each number but the reader's.
fn Composer.ancestors_part(edit self, ancestry: Ancestry) -> List<Block> {
  claim every block in result { block is not :entry(_, _) }

  var blocks = List<Block>(), heading = ""
  for position in 1..ancestry.entries.size {
    own_heading = heading_for(ancestry.entries[position].number)
    if own_heading != heading {
      blocks.push(:heading(own_heading))
      heading = own_heading
    }

    blocks.push(@ancestor(ancestry, position))
  }

  blocks
}

fn heading_for(number: Number) -> Text {
  if number.series > 0 { return "Your ancestors by adoption" }
  "Your {terms.words(Kin { up: number.generations_up(), down: 0 }, :unstated)}s"
}

fn Composer.ancestor(edit self, ancestry: Ancestry, position: Size) -> Block {
  id = ancestry.entries[position].person
  label = ancestry.entries[position].number.label()
  if @pointer(ancestry, position) is some(pointer) { return :pointer(label, pointer) }
  written = sketch.write(@family, @register, id, @relations[id], ancestry)
  @mentions.add_under_ancestor(written.named, position)
  :ancestor(label, written.text)
}

// Where to look, if the book has already told the life of the ancestor at this position.
fn Composer.pointer(edit self, ancestry: Ancestry, position: Size) -> Pointer? {
  id = ancestry.entries[position].person
  person = @family.people[id]
  if ancestry.position(id) != position {
    own = ancestry.label(id) else panic("everyone who has an entry owns a number")
    return Pointer { text: person.name.full(), see: "see {own}", target: :ancestor(own) }
  }

  text = sketch.introduction(person, @relations[id])
  if @register.number(id) is some(number) {
    return Pointer { text, see: "see No. {number}", target: :descendant(number) }
  }

  under = try @partner_entries.get(id)

  // A partner's sketch has no partnerships, so one is only told if the other partner's sketch has
  // it.
  untold = person.partnerships.filter(link => not @tells_partnerships(link.partner, ancestry))
  written = sketch.write_partnerships(@family, @register, ancestry, id, untold)
  @mentions.add_under_ancestor(written.named, position)
  more = if untold.is_empty() { "" } else { " {written.text}" }
  Pointer { text, see: "see under No. {under}", target: :descendant(under), more }
}

// Whether the person has a descendant's sketch or an ancestor's. The reader's A1 has no entry.
fn Composer.tells_partnerships(self, id: Id, ancestry: Ancestry) -> Bool {
  @register.number(id) is not none
    or (ancestry.position(id) is some(own) and own > 0 and not @partner_entries.has(id))
}
