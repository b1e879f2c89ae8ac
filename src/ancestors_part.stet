// The part of a book that --ancestors adds.
part of book

// This stands in for a life that's told elsewhere. `see` has the words of the link, as in
// "see No. 2", and `more` has any sentences that follow it.
pub data Pointer { text: Text, see: Text, target: Target, more: Text = "" }

// All that comes after the link.
pub fn Pointer.ending(self) -> Text {
  if @more.is_empty() { "." } else { ". {@more}" }
}

// There's an entry for each number but the reader's.
fn Composer.ancestors_part(edit self, ancestry: Ancestry) -> List<Block> {
  claim every block in result { block is not :entry(_, _) }

  var blocks = List<Block>(), heading = ""
  for position in 1..ancestry.entries.size {
    own_heading = heading_for(ancestry.entries[position].number)
    if own_heading != heading {
      blocks.push(:heading(own_heading))
      heading = own_heading
    }

    blocks.push(@ancestor_entry(ancestry, position))
  }

  blocks
}

fn heading_for(number: Number) -> Text {
  if number.series > 0 { return "Your ancestors by adoption" }
  "Your {terms.words(Kin { up: number.generations_up(), down: 0 }, :unstated)}s"
}

// A sketch, or a pointer if the book has already told the life of the ancestor at this position.
fn Composer.ancestor_entry(edit self, ancestry: Ancestry, position: Size) -> Block {
  id = ancestry.entries[position].person
  label = ancestry.entries[position].number.label()
  if ancestry.position(id) != position {
    own = ancestry.label(id) else panic("everyone who has an entry owns a number")
    text = @family.people[id].name.full()
    return :pointer(label, Pointer { text, see: "see {own}", target: :ancestor(own) })
  }

  placement = @placement(id, ancestry) else panic("every ancestor's life is told")
  match placement {
    :descendant => :pointer(label, @pointer_to_descendant(id))
    :partner => :pointer(label, @pointer_to_partner(id, ancestry, position))
    :ancestor(_) => {
      written = sketch.write(@family, @register, id, @relations[id], placement)
      @mentions.add_under_ancestor(written.named, position)
      :ancestor(label, written.text)
    }
  }
}

// Where the person's sketch is, if they have one. The reader's A1 has no entry.
fn Composer.placement(self, id: Id, ancestry: Ancestry) -> Placement? {
  if @register.number(id) is not none { return :descendant }
  if @partner_entries.has(id) { return :partner }
  if ancestry.position(id) is some(own) and own > 0 { :ancestor(ancestry) } else { none }
}

fn Composer.pointer_to_descendant(self, id: Id) -> Pointer {
  number = @register.number(id) else panic("a descendant has a number")
  text = sketch.introduction(@family.people[id], @relations[id])
  Pointer { text, see: "see No. {number}", target: :descendant(number) }
}

// It goes on to tell each partnership that neither partner's sketch does.
fn Composer.pointer_to_partner(edit self, id: Id, ancestry: Ancestry, position: Size) -> Pointer {
  person = @family.people[id]
  untold = person.partnerships.filter(link => {
    not [id, link.partner].any(who => @placement(who, ancestry)?.tells_partnerships() == true)
  })

  written = sketch.write_partnerships(@family, @register, ancestry, id, untold)
  @mentions.add_under_ancestor(written.named, position)
  under = @partner_entries.get(id) else panic("a partner's sketch is in an entry")
  Pointer {
    text: sketch.introduction(person, @relations[id]),
    see: "see under No. {under}",
    target: :descendant(under),
    more: written.text,
  }
}
