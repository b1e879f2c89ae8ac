// Arranges an edition's facts as a book, ready to be laid out in any format.
part ancestors_part, proofs/book

import ./ancestry { Ancestry, Number }
import ./charts
import ./edition { Edition }
import ./family { Family }
import ./kinship { Kin }
import ./name_list { Mentions, Target }
import ./register { Register }
import ./relations
import ./sketch { Placement }
import ./terms
import ./tree { Id, Tree }

pub data Book { title: Text, subtitles: List<Text>, blocks: List<Block> }

pub type Block =
  | heading(Text)
  | paragraph(Text)
  | entry(number: Int, sketch: Text)
  | partner(sketch: Text)
  | children(caption: Text, List<Child>)
  | chart(caption: Text, List<charts.Row>)
  | ancestor(label: Text, sketch: Text)
  | pointer(label: Text, Pointer)
  | names(List<name_list.Row>)

// A cross-reference is for a child who was given their number under another parent.
pub data Child { number: Int, text: Text, is_cross_reference: Bool }

type Composer {
  family: read Family,
  register: read Register,
  relations: List<Text?>,
  blocks: List<Block> = [],
  mentions: Mentions = Mentions.new(),
  partner_entries: Map<Id, Int> = Map(),  // The first entry that has each partner's sketch.
}

pub fn compose(edition: Edition, founder: Id, reader: Id, with_ancestors: Bool = false) -> Book {
  claim if Register.new(edition.family.tree, founder) returns register {
    follows(result.blocks, edition.family.tree, register, register.entries.size)
  }

  family = edition.family
  register = Register.new(family.tree, founder)
  has_part = with_ancestors and not family.tree.parents[reader].is_empty()
  maybe_ancestry: Ancestry? = if has_part { Ancestry.new(family, reader) } else { none }
  var composer = Composer { family, register, relations: relations.to_reader(family, reader) }
  composer.add_preface(reader, edition.is_for_sharing, has_part)
  composer.add_front_chart(reader)
  composer.add_generations()
  var back = List<Block>()
  if maybe_ancestry is some(ancestry) { back = composer.ancestors_part(ancestry) }
  back.append(composer.name_list(maybe_ancestry))
  proof still_follows(composer.blocks, back, family.tree, register, register.entries.size)
  composer.blocks.append(back)

  Book {
    title: family.title?.text else "A Family History",
    subtitles: [
      "The descendants of {family.people[founder].name.full()}",
      "A book for {family.people[reader].name.full()}",
      if edition.is_for_sharing {
        "Edition for sharing"
      } else {
        "Family edition, not for sharing"
      },
    ],
    blocks: composer.blocks,
  }
}

// The front of the book

fn Composer.add_preface(edit self, reader: Id, is_for_sharing: Bool, has_ancestors: Bool) {
  var sentences: List<Text> = [
    "Each descendant has one number and one entry, a generation at a time.",
    "Someone who descends through two lines is numbered in the first, and the other refers you there.",
    "A date with \"about\", \"before\", \"after\" or \"between\" isn't known exactly.",
  ]
  if @register.number(reader) is some(number) { sentences.push("You are No. {number}.") }
  @blocks.push(:heading("How to read this book"))
  @blocks.push(:paragraph(sentences.join(" ")))
  if is_for_sharing {
    @blocks.push(
      :paragraph("This edition leaves out the birth dates of anyone who may still be living.")
    )
  }

  if has_ancestors {
    own = "Your ancestors have numbers of their own, and you are A1."
    rule = "Double a number to find that person's father, and add one for their mother."
    @blocks.push(:paragraph("{own} {rule}"))
  }
}

fn Composer.add_front_chart(edit self, reader: Id) {
  @mentions.add([reader], none)
  if @family.tree.parents[reader].is_empty() { return }
  @blocks.push(:heading("Your family tree"))
  chart = charts.ancestors(@family, @register, reader)
  @blocks.push(:chart("Each branch leads to a parent:", chart.rows))
  @mentions.add(chart.named, none)
}

// The descendants

fn Composer.add_generations(edit self) {
  proved require entry_numbers(@blocks).size == 0
  claim follows(@blocks, @family.tree, @register, @register.entries.size)

  for position, entry in @register.entries {
    // The entries before this one are in the book, each with its children.
    invariant follows(@blocks, @family.tree, @register, position)

    if @register.entries.get(position - 1)?.generation != entry.generation {
      @blocks.push(:heading("The {terms.ordinal(entry.generation)} generation"))
    }

    section = @section(position + 1, entry.person)
    proof follows_further(@blocks, section, @family.tree, @register, position)
    @blocks.append(section)
  }
}

// A descendant's entry, with their partners, their children and their chart.
fn Composer.section(edit self, number: Int, id: Id) -> List<Block> {
  proved require 1 <= number <= @register.entries.size
    and @register.entries[number - 1].person == id
  claim is_section(result, @family.tree, @register, number)

  own = @write_sketch(id, :descendant, number)
  var blocks: List<Block> = [:entry(number, own)]

  tree = @family.tree
  var partners = Set.of(@family.people[id].partnerships.map(partnership => partnership.partner))
  for child in tree.children[id] { partners.extend(tree.co_parents(child, id)) }
  for partner in partners {
    invariant blocks.size > 0 and blocks[0] is :entry(first, _) and first == number
    invariant every block in blocks[1..] { block is :partner(_) }

    if @register.number(partner) is not none { continue }
    if not @partner_entries.has(partner) { @partner_entries[partner] = number }
    text = @write_sketch(partner, :partner, number)
    blocks.push(:partner(text))
  }

  blocks.append(@children(id))
  if not tree.grandchildren(id).is_empty() {
    caption = "{@family.people[id].name.familiar()}'s children and grandchildren:"
    blocks.push(:chart(caption, charts.descendants(@family, @register, id).rows))
  }

  blocks
}

// A block for each brood, which is the children who have the same other parents.
fn Composer.children(self, id: Id) -> List<Block> {
  claim lists_children(result, @family.tree, @register, id)
  claim every block in result { block is :children(_, _) }

  tree = @family.tree
  broods = tree.children[id].group_by(
    child => (tree.is_adopted_by(child, id), tree.co_parents(child, id).sorted())
  )

  prove every child in tree.children[id] {
    any _, group in broods { group.has(child) }
  }

  prove every _, group in broods {
    every child in group { tree.children[id].has(child) }
  }

  var blocks = List<Block>()
  for key, children in broods {
    invariant every block in blocks { block is :children(_, _) }
    invariant has_rows_only_for(blocks, @register, tree.children[id], id)
    invariant every done, group in broods {
      _rest.has(done) or has_rows_for(blocks, @register, group, id)
    }

    (is_adopted, others) = key
    block = @brood(id, is_adopted, others, children)
    prove has_rows_for([block], @register, children, id)
    prove has_rows_only_for([block], @register, tree.children[id], id)
    blocks.push(block)
  }

  blocks
}

fn Composer.brood(self, id: Id, is_adopted: Bool, others: [Id], children: [Id]) -> Block {
  claim result is :children(_, rows)
    and rows.size == children.size
    and every at in 0..rows.size { is_row_for(rows[at], @register, children[at], id) }

  parents = [@family.people[id].name.full()] + others.map(other => @reference(other))
  noun = match (is_adopted, children.size) {
    (false, 1) => "Child"
    (false, _) => "Children"
    (true, 1) => "Adopted child"
    (true, _) => "Adopted children"
  }

  caption = "{noun} of {sketch.join_with_and(parents)}:"
  :children(caption, children.map(child => @child_row(child, id)))
}

// Whoever the sketch names is noted for the name list.
fn Composer.write_sketch(edit self, id: Id, placement: Placement, entry_number: Int) -> Text {
  written = sketch.write(@family, @register, id, @relations[id], placement)
  @mentions.add(written.named, entry_number)
  written.text
}

fn Composer.reference(self, id: Id) -> Text { sketch.reference(@family, @register, id) }

fn Composer.child_row(self, child: Id, parent: Id) -> Child {
  claim is_row_for(result, @register, child, parent)

  number = @register.number(child) else panic("every child of a descendant has a number")
  person = @family.people[child]
  label = "{person.name.full()}{person.lifespan()}"
  other = @register.other_line(child, parent)
    else return Child { number, text: label, is_cross_reference: false }
  text = "{label}: see No. {number}, listed under {@reference(other)}"
  Child { number, text, is_cross_reference: true }
}

// The back of the book

fn Composer.name_list(self, maybe_ancestry: read Ancestry?) -> List<Block> {
  [
    :heading("List of names"),
    :paragraph("The numbers are those of entries, and not of pages."),
    :names(@mentions.rows(@family, @register, maybe_ancestry, @relations)),
  ]
}

// What the claims mean

// The blocks have the register's first `count` entries, once each and in order, and no others. Each
// entry is followed by the list of that person's children.
spec fn follows(blocks: [Block], tree: Tree, register: Register, count: Int) -> Bool {
  entry_numbers(blocks) == range_list(1, count + 1)
    and every number in 1..=count { has_section(blocks, tree, register, number) }
}

spec fn entry_numbers(blocks: [Block]) -> [Int] {
  blocks.filter_map(block => if block is :entry(number, _) { number } else { none })
}

spec fn has_section(blocks: [Block], tree: Tree, register: Register, number: Int) -> Bool {
  any start in 0..blocks.size {
    any end in start..=blocks.size { is_section(blocks[start..end], tree, register, number) }
  }
}

spec fn is_section(blocks: [Block], tree: Tree, register: Register, number: Int) -> Bool {
  opaque
  1 <= number <= register.entries.size
    and blocks.size > 0
    and blocks[0] is :entry(own, _)
    and own == number
    and (every block in blocks[1..] { block is not :entry(_, _) })
    and lists_children(blocks, tree, register, register.entries[number - 1].person)
}

// Each of the parent's children has a row, and nobody else has.
spec fn lists_children(blocks: [Block], tree: Tree, register: Register, parent: Id) -> Bool {
  parent < tree.children.size
    and has_rows_for(blocks, register, tree.children[parent], parent)
    and has_rows_only_for(blocks, register, tree.children[parent], parent)
}

spec fn has_rows_for(blocks: [Block], register: Register, children: [Id], parent: Id) -> Bool {
  every child in children {
    any block in blocks {
      any row in rows_of(block) { is_row_for(row, register, child, parent) }
    }
  }
}

spec fn has_rows_only_for(blocks: [Block], register: Register, children: [Id], parent: Id) -> Bool {
  every block in blocks {
    every row in rows_of(block) {
      any child in children { is_row_for(row, register, child, parent) }
    }
  }
}

spec fn rows_of(block: Block) -> [Child] {
  if block is :children(_, rows) { rows } else { [] }
}

// The row leads to the child's own entry, and is a cross-reference under every parent but the one
// who gave them their number.
spec fn is_row_for(row: Child, register: Register, child: Id, parent: Id) -> Bool {
  1 <= row.number <= register.entries.size
    and register.entries[row.number - 1].person == child
    and row.is_cross_reference
      == (register.entries[row.number - 1].under is some(other) and other != parent)
}
