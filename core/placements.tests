type Name = Int where 0 <= it <= 3

test "placements agree with a plain list" (steps: List<(Name, Name?)>) {
  var placements = Placements<Int>.new(), model = List<Int?>.filled(4, none)
  for (group, to) in steps {
    if to is some(family) { placements.place(group, family) } else { placements.take_out(group) }
    model[group] = to
    for name in 0..4 {
      expect placements.families.get(name) == model[name]
      expect placements.groups_in(name).sorted() == [0, 1, 2, 3].filter(at => model[at] == name)

      // A family that has lost its last group takes no memory.
      expect placements.members.has(name) == model.has(name)
    }
  }
}
