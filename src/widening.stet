// How wide an answer has to be. The crowd's values on a topic are divided into groups, none of
// which is smaller than the promise, and the caller's answer is the group that she's in.
//
// It would be simpler to start from her own value and widen it until enough colleagues fit, but
// the width would then give her away. If Leeds has fifty people and York two, only York would ever
// say "North". So whether a cut is made never depends on the caller. She only picks a side.

// Parts the values from `low` to `high` from all the others.
pub data Cut { low: Int, high: Int }

// Tries each cut in turn, makes those that leave enough people on both sides, and returns the
// values of everyone who is still on the same side as `own`.
pub fn find_group(take values: List<Int>, own: Int, cuts: [Cut], promised: Int) -> List<Int> {
  proved require values.is_sorted()
  claim result.is_sorted() and result == group_of(old values, own, cuts, promised)

  for cut in cuts { try_cut(edit values, own, cut, promised) }

  values
}

fn try_cut(edit group: List<Int>, own: Int, cut: Cut, promised: Int) {
  proved require group.is_sorted()
  claim group.is_sorted() and group == after_cut(old group, own, cut, promised)

  from = group.partition_point(value => value < cut.low)
  to = from + group[from..].partition_point(value => value <= cut.high)
  proof sides_of_cut(group, cut, from, to)

  inside = to - from
  if inside < promised or group.size - inside < promised { return }
  if cut.low <= own <= cut.high {
    group = copy group[from..to]
  } else {
    group.remove_range(from, to)
  }
}

proof fn sides_of_cut(group: [Int], cut: Cut, from: Int, to: Int) {
  require 0 <= from <= to <= group.size
  require every at, value in group { is_inside(value, cut) == (from <= at < to) }
  claim side(group, cut, true) == group[from..to]
  claim side(group, cut, false) == group[..from] + group[to..]
}

// ## What find_group means

spec fn is_inside(value: Int, cut: Cut) -> Bool { cut.low <= value <= cut.high }

spec fn side(group: [Int], cut: Cut, inside: Bool) -> [Int] {
  group.filter(value => is_inside(value, cut) == inside)
}

pub spec fn can_split(group: [Int], cut: Cut, promised: Int) -> Bool {
  side(group, cut, true).size >= promised and side(group, cut, false).size >= promised
}

spec fn after_cut(group: [Int], own: Int, cut: Cut, promised: Int) -> [Int] {
  if can_split(group, cut, promised) { side(group, cut, is_inside(own, cut)) } else { group }
}

pub spec fn group_of(values: [Int], own: Int, cuts: [Cut], promised: Int) -> [Int] {
  cut = cuts.last() else return values
  after_cut(group_of(values, own, cuts[..cuts.size - 1], promised), own, cut, promised)
}

// The group has the caller in it, and is as large as was promised.
pub proof fn group_hides_caller(values: [Int], own: Int, cuts: [Cut], promised: Int) {
  require values.has(own) and values.size >= promised
  claim group_of(values, own, cuts, promised).has(own)
  claim group_of(values, own, cuts, promised).size >= promised

  if cuts.size > 0 {
    group_hides_caller(values, own, cuts[..cuts.size - 1], promised)
  }
}

// Nobody who has one of the group's values is left out of it.
pub proof fn group_is_whole(values: [Int], own: Int, cuts: [Cut], promised: Int) {
  claim group_of(values, own, cuts, promised)
    == values.filter(value => group_of(values, own, cuts, promised).has(value))

  cut = cuts.last() else return
  group_is_whole(values, own, cuts[..cuts.size - 1], promised)
  side_is_whole(
    values,
    group_of(values, own, cuts[..cuts.size - 1], promised),
    cut,
    is_inside(own, cut),
  )
}

proof fn side_is_whole(values: [Int], group: [Int], cut: Cut, inside: Bool) {
  claim side(values.filter(value => group.has(value)), cut, inside)
    == values.filter(value => side(group, cut, inside).has(value))

  if values.size > 0 { side_is_whole(values[..values.size - 1], group, cut, inside) }
}

// Anyone else in the group would have been given the same one.
pub proof fn group_is_shared(values: [Int], own: Int, other: Int, cuts: [Cut], promised: Int) {
  require group_of(values, own, cuts, promised).has(other)
  claim group_of(values, other, cuts, promised) == group_of(values, own, cuts, promised)

  if cuts.size > 0 {
    group_is_shared(values, own, other, cuts[..cuts.size - 1], promised)
  }
}

// The group is no wider than it has to be: none of the cuts could safely split it.
pub proof fn group_is_narrow(values: [Int], own: Int, cuts: [Cut], promised: Int) {
  require promised > 0
  claim every cut in cuts {
    not can_split(group_of(values, own, cuts, promised), cut, promised)
  }

  last = cuts.last() else return
  earlier = cuts[..cuts.size - 1]
  group = group_of(values, own, earlier, promised)
  group_is_narrow(values, own, earlier, promised)
  prove every cut in cuts {
    not can_split(after_cut(group, own, last, promised), cut, promised)
  } by {
    sides_shrink(group, last, is_inside(own, last), cut)
  }
}

proof fn sides_shrink(group: [Int], made: Cut, inside: Bool, cut: Cut) {
  claim side(side(group, made, inside), cut, true).size <= side(group, cut, true).size
  claim side(side(group, made, inside), cut, false).size <= side(group, cut, false).size
  claim side(side(group, made, inside), made, not inside).size == 0

  if group.size > 0 { sides_shrink(group[..group.size - 1], made, inside, cut) }
}
