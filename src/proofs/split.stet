part of split

proof fn one_part_changes_worth(before: Map<Owner, Nat>, after: Map<Owner, Nat>, owner: Owner) {
  require after.has(owner)
  require after.entry_list() == map_with_entry(before.entry_list(), owner, after[owner])
  claim every portfolio: Portfolio {
    worth(after, portfolio) - worth(before, portfolio)
      == (part_in(after, owner) - part_in(before, owner)) * portfolio.of(owner)
  }
}
