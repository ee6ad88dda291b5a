// Which family each group is in. It knows nothing of votes, so a group needn't have any.

// `members` is the reverse of `families`, so that finding a family's groups doesn't visit others'.
pub type Placements<Name: Key + Copy + Owned> {
  pub readonly families: Map<Name, Name>,
  members: Map<Name, Set<Name>>,
}
  claim every group: Name, family: Name {
    (@families.get(group) == family) == (@members.get(family) is some(groups) and groups.has(group))
  }

pub fn Placements.new() -> Placements<Name> { Placements { families: Map(), members: Map() } }

pub fn Placements.place(edit self, group: Name, family: Name) {
  claim @families.get(group) == family
  claim every other: Name {
    other == group or @families.get(other) == (old @families).get(other)
  }

  @take_out(group)
  @families[group] = family
  @members.get_or_insert(family, Set()).add(group)
}

pub fn Placements.take_out(edit self, group: Name) {
  claim not @families.has(group)
  claim every other: Name {
    other == group or @families.get(other) == (old @families).get(other)
  }

  family = @families.swap_remove(group) else return
  edit groups = @members[family]
  groups.swap_remove(group)
  if groups.is_empty() { @members.swap_remove(family) }
}

// A family's groups, in no particular order.
pub fn Placements.groups_in(self, family: Name) -> List<Name> {
  claim result.all_distinct(group => group)
  claim every group: Name { result.has(group) == (@families.get(group) == family) }

  @members.get(family)?.keys() else []
}
