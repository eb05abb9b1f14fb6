// Why what the passes claim of a plan adds up to what the inliner claims of its result.

part of inliner

proof fn removed_bytes_match(input: Module, initial: Needs, fates: [Fate], end: Int) {
  require initial.is_initial(input.functions), 0 <= end <= fates.size == input.functions.size
  require every index, fate in fates { (fate == :unreachable) == initial.drops(index) }
  claim needs.removed_bytes(initial.functions().first_items(end))
    == range_list(0, end).sum(index => unreachable_size(input, fates, index))

  if end > 0 { removed_bytes_match(input, initial, fates, end - 1) }
}

proof fn numbers_are_counts(needed: Needs, fates: [Fate]) {
  require every index, fate in fates { needed.has_fate(index, fate) }
  claim every end in 0..=fates.size { needed.kept_before(end) == kept_count(fates[..end]) }
}

proof fn all_are_kept(unlisted: Needs) {
  require not unlisted.has_list()
  claim every index: Size { unlisted.kept_before(index) == index }
}
