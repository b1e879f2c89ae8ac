// What holds partway through the numbering.
part of ancestry

// The entries so far are whole series, and none is later than `series`.
spec fn Ancestry.is_complete_to(self, tree: Tree, series: Int) -> Bool {
  is_in_order(@entries)
    and is_in_line(@entries, tree)
    and @has_doubled_first(tree, @entries.size)
    and every entry in @entries { entry.number.series <= series }
}

spec fn extends(entries: [Entry], earlier: [Entry]) -> Bool {
  earlier.size <= entries.size and every at in 0..earlier.size { entries[at] == earlier[at] }
}

// The last number is in the same series as n, the one at `position`, and is below 2n + `extra`.
spec fn ends_below_parents_of(entries: [Entry], position: Int, extra: Int) -> Bool {
  0 <= position < entries.size
    and entries[entries.size - 1].number.series == entries[position].number.series
    and entries[entries.size - 1].number.value.value()
      < 2 * entries[position].number.value.value() + extra
}
