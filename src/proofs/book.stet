// Adding blocks to the end of a book leaves its earlier entries as they were.
part of book

proof fn still_follows(blocks: [Block], more: [Block], tree: Tree, register: Register, count: Int) {
  require follows(blocks, tree, register, count), every block in more { block is not :entry(_, _) }
  claim follows(blocks + more, tree, register, count)

  prove every number in 1..=count { has_section(blocks + more, tree, register, number) }
}

proof fn follows_further(
  blocks: [Block],
  section: [Block],
  tree: Tree,
  register: Register,
  count: Int,
) {
  require follows(blocks, tree, register, count), is_section(section, tree, register, count + 1)
  claim follows(blocks + section, tree, register, count + 1)

  prove every number in 1..=count { has_section(blocks + section, tree, register, number) }

  prove (blocks + section)[blocks.size..blocks.size + section.size] == section
  prove section == [section[0]] + section[1..]
}
