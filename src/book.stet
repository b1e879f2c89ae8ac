// Arranges an edition's facts as a book, ready to be laid out in any format.
import ./charts
import ./edition { Edition }
import ./family { Family }
import ./name_list { Mentions }
import ./register { Register }
import ./relations
import ./sketch
import ./terms
import ./tree { Id }

pub data Book { title: Text, subtitles: List<Text>, blocks: List<Block> }

pub type Block =
  | heading(Text)
  | paragraph(Text)
  | entry(number: Int, sketch: Text)
  | partner(sketch: Text)
  | children(caption: Text, List<Child>)
  | chart(caption: Text, List<charts.Row>)
  | names(List<name_list.Row>)

// A cross-reference is for a child who was given their number under another parent.
pub data Child { number: Int, text: Text, is_cross_reference: Bool }

type Composer {
  family: read Family,
  register: read Register,
  relations: List<Text?>,
  blocks: List<Block> = [],
  mentions: Mentions = Mentions.new(),
}

pub fn compose(edition: Edition, founder: Id, reader: Id) -> Book {
  family = edition.family
  register = Register.new(family.tree, founder)
  var composer = Composer { family, register, relations: relations.to_reader(family, reader) }
  composer.add_preface(reader, edition.is_for_sharing)
  composer.add_pedigree(reader)
  for position, entry in register.entries {
    if register.entries.get(position - 1)?.generation != entry.generation {
      composer.blocks.push(:heading("The {terms.ordinal(entry.generation)} generation"))
    }

    composer.add_entry(position + 1, entry.person)
  }

  composer.add_name_list()

  Book {
    title: family.title?.text else "A Family History",
    subtitles: [
      "The descendants of {family.people[founder].name.full()}",
      "A book for {family.people[reader].name.full()}",
      if edition.is_for_sharing {
        "Edition for sharing"
      } else {
        "Family edition, not for sharing"
      },
    ],
    blocks: composer.blocks,
  }
}

fn Composer.add_preface(edit self, reader: Id, is_for_sharing: Bool) {
  var sentences: List<Text> = [
    "Each descendant has one number and one entry, a generation at a time.",
    "Someone who descends through two lines is numbered in the first, and the other refers you there.",
    "A date with \"about\", \"before\", \"after\" or \"between\" isn't known exactly.",
  ]
  if @register.number(reader) is some(number) { sentences.push("You are No. {number}.") }
  @blocks.push(:heading("How to read this book"))
  @blocks.push(:paragraph(sentences.join(" ")))
  if is_for_sharing {
    @blocks.push(
      :paragraph("This edition leaves out the birth dates of anyone who may still be living.")
    )
  }
}

fn Composer.add_pedigree(edit self, reader: Id) {
  @mentions.add([reader], none)
  if @family.tree.parents[reader].is_empty() { return }
  @blocks.push(:heading("Your family tree"))
  chart = charts.ancestors(@family, @register, reader)
  @blocks.push(:chart("Each branch leads to a parent:", chart.rows))
  @mentions.add(chart.named, none)
}

fn Composer.add_name_list(edit self) {
  @blocks.push(:heading("List of names"))
  @blocks.push(:paragraph("The numbers are those of entries, and not of pages."))
  @blocks.push(:names(@mentions.rows(@family, @register, @relations)))
}

fn Composer.add_entry(edit self, number: Int, id: Id) {
  own = @write_sketch(id, number)
  @blocks.push(:entry(number, own))

  tree = @family.tree
  var partners = Set.of(@family.people[id].partnerships.map(partnership => partnership.partner))
  for child in tree.children[id] { partners.extend(tree.co_parents(child, id)) }
  for partner in partners {
    if @register.number(partner) is not none { continue }
    text = @write_sketch(partner, number)
    @blocks.push(:partner(text))
  }

  @add_children(id)
  if not tree.grandchildren(id).is_empty() {
    caption = "{@family.people[id].name.familiar()}'s children and grandchildren:"
    @blocks.push(:chart(caption, charts.descendants(@family, @register, id).rows))
  }
}

fn Composer.add_children(edit self, id: Id) {
  tree = @family.tree
  broods = tree.children[id].group_by(
    child => (tree.is_adopted_by(child, id), tree.co_parents(child, id).sorted())
  )
  for (is_adopted, others), children in broods {
    parents = [@family.people[id].name.full()] + others.map(other => @reference(other))
    noun = match (is_adopted, children.size) {
      (false, 1) => "Child"
      (false, _) => "Children"
      (true, 1) => "Adopted child"
      (true, _) => "Adopted children"
    }

    caption = "{noun} of {sketch.join_with_and(parents)}:"
    @blocks.push(:children(caption, children.map(child => @child_row(child, id))))
  }
}

fn Composer.write_sketch(edit self, id: Id, entry_number: Int) -> Text {
  written = sketch.write(@family, @register, id, @relations[id])
  @mentions.add(written.named, entry_number)
  written.text
}

fn Composer.reference(self, id: Id) -> Text { sketch.reference(@family, @register, id) }

fn Composer.child_row(self, child: Id, parent: Id) -> Child {
  number = @register.number(child) else panic("every child of a descendant has a number")
  person = @family.people[child]
  label = "{person.name.full()}{person.lifespan()}"
  other = @register.other_line(child, parent)
    else return Child { number, text: label, is_cross_reference: false }
  text = "{label}: see No. {number}, listed under {@reference(other)}"
  Child { number, text, is_cross_reference: true }
}
