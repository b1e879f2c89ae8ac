// Arranges an edition's facts as a book, ready to be laid out in any format.
part proofs/book

import ./ancestry { Ancestry, Number }
import ./charts
import ./edition { Edition }
import ./family { Family }
import ./kinship { Kin }
import ./name_list { Mentions, Target }
import ./register { Register }
import ./relations
import ./sketch
import ./terms
import ./tree { Id, Tree }

pub data Book { title: Text, subtitles: List<Text>, blocks: List<Block> }

pub type Block =
  | heading(Text)
  | paragraph(Text)
  | entry(number: Int, sketch: Text)
  | partner(sketch: Text)
  | children(caption: Text, List<Child>)
  | chart(caption: Text, List<charts.Row>)
  | ancestor(label: Text, sketch: Text)
  | pointer(label: Text, Pointer)
  | names(List<name_list.Row>)

// A cross-reference is for a child who was given their number under another parent.
pub data Child { number: Int, text: Text, is_cross_reference: Bool }

// In the ancestors' part, this stands in for a life that's told elsewhere. `see` has the words of
// the link, as in "see No. 2", and `more` has any sentences that follow it, after a space.
pub data Pointer { text: Text, see: Text, target: Target, more: Text = "" }

type Composer {
  family: read Family,
  register: read Register,
  relations: List<Text?>,
  blocks: List<Block> = [],
  mentions: Mentions = Mentions.new(),
  partner_entries: Map<Id, Int> = Map(),  // The first entry that has each partner's sketch.
}

pub fn compose(edition: Edition, founder: Id, reader: Id, with_ancestors: Bool = false) -> Book {
  claim if Register.new(edition.family.tree, founder) returns numbered {
    follows(result.blocks, edition.family.tree, numbered, numbered.entries.size)
  }

  family = edition.family
  register = Register.new(family.tree, founder)
  has_part = with_ancestors and not family.tree.parents[reader].is_empty()
  pedigree: Ancestry? = if has_part { Ancestry.new(family, reader) } else { none }
  var composer = Composer { family, register, relations: relations.to_reader(family, reader) }
  composer.add_preface(reader, edition.is_for_sharing, has_part)
  composer.add_pedigree(reader)
  composer.add_generations()
  var back = List<Block>()
  if pedigree is some(numbers) { back = composer.ancestors(numbers) }
  back.append(composer.name_list(pedigree))
  proof still_follows(composer.blocks, back, family.tree, register, register.entries.size)
  composer.blocks.append(back)

  Book {
    title: family.title?.text else "A Family History",
    subtitles: [
      "The descendants of {family.people[founder].name.full()}",
      "A book for {family.people[reader].name.full()}",
      if edition.is_for_sharing {
        "Edition for sharing"
      } else {
        "Family edition, not for sharing"
      },
    ],
    blocks: composer.blocks,
  }
}

fn Composer.add_preface(edit self, reader: Id, is_for_sharing: Bool, has_ancestors: Bool) {
  var sentences: List<Text> = [
    "Each descendant has one number and one entry, a generation at a time.",
    "Someone who descends through two lines is numbered in the first, and the other refers you there.",
    "A date with \"about\", \"before\", \"after\" or \"between\" isn't known exactly.",
  ]
  if @register.number(reader) is some(number) { sentences.push("You are No. {number}.") }
  @blocks.push(:heading("How to read this book"))
  @blocks.push(:paragraph(sentences.join(" ")))
  if is_for_sharing {
    @blocks.push(
      :paragraph("This edition leaves out the birth dates of anyone who may still be living.")
    )
  }

  if has_ancestors {
    own = "Your ancestors have numbers of their own, and you are A1."
    rule = "Double a number to find that person's father, and add one for their mother."
    @blocks.push(:paragraph("{own} {rule}"))
  }
}

fn Composer.add_pedigree(edit self, reader: Id) {
  @mentions.add([reader], none)
  if @family.tree.parents[reader].is_empty() { return }
  @blocks.push(:heading("Your family tree"))
  chart = charts.ancestors(@family, @register, reader)
  @blocks.push(:chart("Each branch leads to a parent:", chart.rows))
  @mentions.add(chart.named, none)
}

fn Composer.add_generations(edit self) {
  proved require entry_numbers(@blocks).size == 0
  claim follows(@blocks, @family.tree, @register, @register.entries.size)

  for position, entry in @register.entries {
    // The entries before this one are in the book, each with its children.
    invariant follows(@blocks, @family.tree, @register, position)

    if @register.entries.get(position - 1)?.generation != entry.generation {
      @blocks.push(:heading("The {terms.ordinal(entry.generation)} generation"))
    }

    section = @section(position + 1, entry.person)
    proof follows_further(@blocks, section, @family.tree, @register, position)
    @blocks.append(section)
  }
}

// The ancestors' part, which has an entry for each number but the reader's.
fn Composer.ancestors(edit self, numbered: Ancestry) -> List<Block> {
  claim every block in result { block is not :entry(_, _) }

  var blocks = List<Block>(), heading = ""
  for position in 1..numbered.entries.size {
    own_heading = heading_for(numbered.entries[position].number)
    if own_heading != heading {
      blocks.push(:heading(own_heading))
      heading = own_heading
    }

    blocks.push(@ancestor(numbered, position))
  }

  blocks
}

fn heading_for(number: Number) -> Text {
  if number.series > 0 { return "Your ancestors by adoption" }
  "Your {terms.words(Kin { up: number.generations_up(), down: 0 }, :unstated)}s"
}

fn Composer.ancestor(edit self, numbered: Ancestry, position: Size) -> Block {
  id = numbered.entries[position].person
  label = numbered.entries[position].number.label()
  if @pointer(numbered, position) is some(pointer) { return :pointer(label, pointer) }
  written = sketch.write(@family, @register, id, @relations[id], numbered)
  @mentions.add_under_ancestor(written.named, position)
  :ancestor(label, written.text)
}

// Where to look, if the book has already told the life of the ancestor at this position.
fn Composer.pointer(edit self, numbered: Ancestry, position: Size) -> Pointer? {
  id = numbered.entries[position].person
  person = @family.people[id]
  if numbered.position(id) != position {
    own = numbered.label(id) else panic("everyone who has an entry owns a number")
    return Pointer { text: person.name.full(), see: "see {own}", target: :ancestor(own) }
  }

  text = sketch.introduction(person, @relations[id])
  if @register.number(id) is some(number) {
    return Pointer { text, see: "see No. {number}", target: :descendant(number) }
  }

  under = try @partner_entries.get(id)

  // A partner's sketch has no partnerships, so one is only told if the other partner's sketch has
  // it.
  untold = person.partnerships.filter(link => not @tells_partnerships(link.partner, numbered))
  written = sketch.write_partnerships(@family, @register, numbered, id, untold)
  @mentions.add_under_ancestor(written.named, position)
  more = if untold.is_empty() { "" } else { " {written.text}" }
  Pointer { text, see: "see under No. {under}", target: :descendant(under), more }
}

// Whether the person has a descendant's sketch or an ancestor's. The reader's A1 has no entry.
fn Composer.tells_partnerships(self, id: Id, numbered: Ancestry) -> Bool {
  @register.number(id) is not none
    or (numbered.position(id) is some(own) and own > 0 and not @partner_entries.has(id))
}

fn Composer.name_list(self, numbered: read Ancestry?) -> List<Block> {
  [
    :heading("List of names"),
    :paragraph("The numbers are those of entries, and not of pages."),
    :names(@mentions.rows(@family, @register, numbered, @relations)),
  ]
}

// A descendant's entry, with their partners, their children and their chart.
fn Composer.section(edit self, number: Int, id: Id) -> List<Block> {
  proved require 1 <= number <= @register.entries.size
    and @register.entries[number - 1].person == id
  claim is_section(result, @family.tree, @register, number)

  own = @write_sketch(id, number)
  var blocks: List<Block> = [:entry(number, own)]

  tree = @family.tree
  var partners = Set.of(@family.people[id].partnerships.map(partnership => partnership.partner))
  for child in tree.children[id] { partners.extend(tree.co_parents(child, id)) }
  for partner in partners {
    invariant blocks.size > 0 and blocks[0] is :entry(first, _) and first == number
    invariant every block in blocks[1..] { block is :partner(_) }

    if @register.number(partner) is not none { continue }
    if not @partner_entries.has(partner) { @partner_entries[partner] = number }
    text = @write_sketch(partner, number)
    blocks.push(:partner(text))
  }

  blocks.append(@children(id))
  if not tree.grandchildren(id).is_empty() {
    caption = "{@family.people[id].name.familiar()}'s children and grandchildren:"
    blocks.push(:chart(caption, charts.descendants(@family, @register, id).rows))
  }

  blocks
}

// A block for each brood, which is the children who have the same other parents.
fn Composer.children(self, id: Id) -> List<Block> {
  claim lists_children(result, @family.tree, @register, id)
  claim every block in result { block is :children(_, _) }

  tree = @family.tree
  broods = tree.children[id].group_by(
    child => (tree.is_adopted_by(child, id), tree.co_parents(child, id).sorted())
  )

  prove every child in tree.children[id] {
    any _, group in broods { group.has(child) }
  }

  prove every _, group in broods {
    every child in group { tree.children[id].has(child) }
  }

  var blocks = List<Block>()
  for key, children in broods {
    invariant every block in blocks { block is :children(_, _) }
    invariant has_rows_only_for(blocks, @register, tree.children[id], id)
    invariant every done, group in broods {
      _rest.has(done) or has_rows_for(blocks, @register, group, id)
    }

    (is_adopted, others) = key
    block = @brood(id, is_adopted, others, children)
    prove has_rows_for([block], @register, children, id)
    prove has_rows_only_for([block], @register, tree.children[id], id)
    blocks.push(block)
  }

  blocks
}

fn Composer.brood(self, id: Id, is_adopted: Bool, others: [Id], children: [Id]) -> Block {
  claim result is :children(_, rows)
    and rows.size == children.size
    and every at in 0..rows.size { is_row_for(rows[at], @register, children[at], id) }

  parents = [@family.people[id].name.full()] + others.map(other => @reference(other))
  noun = match (is_adopted, children.size) {
    (false, 1) => "Child"
    (false, _) => "Children"
    (true, 1) => "Adopted child"
    (true, _) => "Adopted children"
  }

  caption = "{noun} of {sketch.join_with_and(parents)}:"
  :children(caption, children.map(child => @child_row(child, id)))
}

fn Composer.write_sketch(edit self, id: Id, entry_number: Int) -> Text {
  written = sketch.write(@family, @register, id, @relations[id])
  @mentions.add(written.named, entry_number)
  written.text
}

fn Composer.reference(self, id: Id) -> Text { sketch.reference(@family, @register, id) }

fn Composer.child_row(self, child: Id, parent: Id) -> Child {
  claim is_row_for(result, @register, child, parent)

  number = @register.number(child) else panic("every child of a descendant has a number")
  person = @family.people[child]
  label = "{person.name.full()}{person.lifespan()}"
  other = @register.other_line(child, parent)
    else return Child { number, text: label, is_cross_reference: false }
  text = "{label}: see No. {number}, listed under {@reference(other)}"
  Child { number, text, is_cross_reference: true }
}

// What the claims mean

// The blocks have the register's first `count` entries, once each and in order, and no others. Each
// entry is followed by the list of that person's children.
spec fn follows(blocks: [Block], tree: Tree, register: Register, count: Int) -> Bool {
  entry_numbers(blocks) == range_list(1, count + 1)
    and every number in 1..=count { has_section(blocks, tree, register, number) }
}

spec fn entry_numbers(blocks: [Block]) -> [Int] {
  blocks.filter_map(block => if block is :entry(number, _) { number } else { none })
}

spec fn has_section(blocks: [Block], tree: Tree, register: Register, number: Int) -> Bool {
  any start in 0..blocks.size {
    any end in start..=blocks.size { is_section(blocks[start..end], tree, register, number) }
  }
}

spec fn is_section(blocks: [Block], tree: Tree, register: Register, number: Int) -> Bool {
  opaque
  1 <= number <= register.entries.size
    and blocks.size > 0
    and blocks[0] is :entry(own, _)
    and own == number
    and (every block in blocks[1..] { block is not :entry(_, _) })
    and lists_children(blocks, tree, register, register.entries[number - 1].person)
}

// Each of the parent's children has a row, and nobody else has.
spec fn lists_children(blocks: [Block], tree: Tree, register: Register, parent: Id) -> Bool {
  parent < tree.children.size
    and has_rows_for(blocks, register, tree.children[parent], parent)
    and has_rows_only_for(blocks, register, tree.children[parent], parent)
}

spec fn has_rows_for(blocks: [Block], register: Register, children: [Id], parent: Id) -> Bool {
  every child in children {
    any block in blocks {
      any row in rows_of(block) { is_row_for(row, register, child, parent) }
    }
  }
}

spec fn has_rows_only_for(blocks: [Block], register: Register, children: [Id], parent: Id) -> Bool {
  every block in blocks {
    every row in rows_of(block) {
      any child in children { is_row_for(row, register, child, parent) }
    }
  }
}

spec fn rows_of(block: Block) -> [Child] {
  if block is :children(_, rows) { rows } else { [] }
}

// The row leads to the child's own entry, and is a cross-reference under every parent but the one
// who gave them their number.
spec fn is_row_for(row: Child, register: Register, child: Id, parent: Id) -> Bool {
  1 <= row.number <= register.entries.size
    and register.entries[row.number - 1].person == child
    and row.is_cross_reference
      == (register.entries[row.number - 1].under is some(other) and other != parent)
}
