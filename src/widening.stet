// How wide an answer has to be. The crowd's values on a topic are divided into groups, none of
// which is smaller than the promise, and the caller's answer is the group that she's in.
//
// It would be simpler to start from her own value and widen it until enough colleagues fit, but
// the width would then give her away. If Leeds has fifty people and York two, only York would ever
// say "North". So whether a cut is made never depends on the caller. She only picks a side.

// Parts the values from `low` to `high` from all the others.
pub data Cut { low: Int, high: Int }

// The values of some of the crowd, in order.
pub type Group = List<Int>

// Tries each cut in turn, makes those that leave enough people on both sides, and returns the group
// that each of these values ends up in.
pub fn divide(take values: Group, cuts: [Cut], promised: Int) -> List<Group> {
  proved require values.is_sorted() and values.size > 0 and promised > 0
  claim every group in result {
    group.is_sorted() and group.size > 0 and is_final(group, old values, cuts, promised)
  }

  claim every value in old values { is_in_one(value, result) }

  var parts = List<Group>()
  for done, cut in cuts {
    invariant values.is_sorted() and values.size > 0

    // Those who remain are one group so far. A part that was taken out may divide further.
    invariant is_final(values, old values, cuts[..done], promised)
    invariant every part in parts {
      part.is_sorted() and part.size > 0 and is_on_the_way(part, old values, cuts, promised)
    }

    // Nobody is lost.
    invariant every value in old values { values.has(value) or is_in_one(value, parts) }

    proof cut_is_on_the_way(old values, values, cuts, done, promised)
    if take_inside(edit values, cut, promised) is some(part) { parts.push(part) }
  }

  parts.sort_by(part => part[0])

  // allow(may-not-terminate): each part is smaller than the values that it was taken from.
  divide_each(parts, cuts, promised) + [values]
}

// Trying every cut on every part would take too long. So the parts are halved again and again, and
// each half keeps only the cuts that fall among its values.
fn divide_each(parts: [Group], cuts: [Cut], promised: Int) -> List<Group> {
  proved require promised > 0 and every part in parts { part.is_sorted() and part.size > 0 }
  claim every group in result {
    group.is_sorted()
      and group.size > 0
      and any part in parts { is_final(group, part, cuts, promised) }
  }

  claim every part in parts {
    every value in part { is_in_one(value, result) }
  }

  if parts.is_empty() { return [] }
  span = extent_of(parts)
  nearby = cuts.filter(cut => crosses(cut, span))
  prove every part in parts {
    every own: Int {
      group_of(part, own, nearby, promised) == group_of(part, own, cuts, promised)
    }
  } by {
    other_cuts_do_nothing(part, own, cuts, span, promised)
  }

  if parts is [part] { return divide(part, nearby, promised) }
  half = parts.size / 2
  divide_each(parts[..half], nearby, promised) + divide_each(parts[half..], nearby, promised)
}

// Runs from the least value in any of these parts to the greatest.
fn extent_of(parts: [Group]) -> Cut {
  proved require every part in parts { part.is_sorted() and part.size > 0 }
  claim every part in parts {
    every value in part { is_inside(value, result) }
  }

  var span = Cut { low: Int.max_value(), high: Int.min_value() }
  for part in parts {
    span = Cut { low: min(span.low, part[0]), high: max(span.high, part[part.size - 1]) }
  }

  span
}

fn crosses(cut: Cut, span: Cut) -> Bool {
  span.low < cut.low <= span.high or span.low <= cut.high < span.high
}

// If the cut leaves enough people on both sides, this removes and returns those inside it.
fn take_inside(edit group: Group, cut: Cut, promised: Int) -> Group? {
  proved require group.is_sorted()
  claim (result is not none) == can_split(old group, cut, promised)
  claim if result is some(inside) {
    inside == side(old group, cut, true)
      and group == side(old group, cut, false)
      and inside.is_sorted()
      and group.is_sorted()
  } else {
    group == old group
  }

  from = group.partition_point(value => value < cut.low)
  to = from + group[from..].partition_point(value => value <= cut.high)
  proof sides_of_cut(group, cut, from, to)

  if to - from < promised or group.size - (to - from) < promised { return none }
  inside = copy group[from..to]
  group.remove_range(from, to)
  inside
}

proof fn sides_of_cut(group: [Int], cut: Cut, from: Int, to: Int) {
  require 0 <= from <= to <= group.size
  require every at, value in group { is_inside(value, cut) == (from <= at < to) }
  claim side(group, cut, true) == group[from..to]
  claim side(group, cut, false) == group[..from] + group[to..]
}

// ## What divide means

spec fn is_inside(value: Int, cut: Cut) -> Bool { cut.low <= value <= cut.high }

spec fn side(group: [Int], cut: Cut, inside: Bool) -> [Int] {
  group.filter(value => is_inside(value, cut) == inside)
}

spec fn can_split(group: [Int], cut: Cut, promised: Int) -> Bool {
  side(group, cut, true).size >= promised and side(group, cut, false).size >= promised
}

spec fn after_cut(group: [Int], own: Int, cut: Cut, promised: Int) -> [Int] {
  if can_split(group, cut, promised) { side(group, cut, is_inside(own, cut)) } else { group }
}

pub spec fn group_of(values: [Int], own: Int, cuts: [Cut], promised: Int) -> [Int] {
  cut = cuts.last() else return values
  after_cut(group_of(values, own, cuts[..cuts.size - 1], promised), own, cut, promised)
}

// Everyone in the group began among these values, and ends up in just that group.
spec fn is_final(group: [Int], values: [Int], cuts: [Cut], promised: Int) -> Bool {
  every own in group {
    values.has(own) and group_of(values, own, cuts, promised) == group
  }
}

// Everyone in the part ends up in the same group, whether she begins there or among these values.
spec fn is_on_the_way(part: [Int], values: [Int], cuts: [Cut], promised: Int) -> Bool {
  every own in part {
    values.has(own) and group_of(part, own, cuts, promised) == group_of(values, own, cuts, promised)
  }
}

spec fn is_in_one(value: Int, groups: [Group]) -> Bool {
  any group in groups { group.has(value) }
}

// The group has the caller in it, and is as large as was promised, unless it has all the values.
pub proof fn group_hides_caller(values: [Int], own: Int, cuts: [Cut], promised: Int) {
  require values.has(own)
  claim group_of(values, own, cuts, promised).has(own)
  claim group_of(values, own, cuts, promised).size >= promised
    or group_of(values, own, cuts, promised) == values

  if cuts.size > 0 {
    group_hides_caller(values, own, cuts[..cuts.size - 1], promised)
  }
}

// Nobody who has one of the group's values is left out of it.
pub proof fn group_is_whole(values: [Int], own: Int, cuts: [Cut], promised: Int) {
  claim group_of(values, own, cuts, promised)
    == values.filter(value => group_of(values, own, cuts, promised).has(value))

  cut = cuts.last() else return
  group_is_whole(values, own, cuts[..cuts.size - 1], promised)
  side_is_whole(
    values,
    group_of(values, own, cuts[..cuts.size - 1], promised),
    cut,
    is_inside(own, cut),
  )
}

proof fn side_is_whole(values: [Int], group: [Int], cut: Cut, inside: Bool) {
  claim side(values.filter(value => group.has(value)), cut, inside)
    == values.filter(value => side(group, cut, inside).has(value))

  if values.size > 0 { side_is_whole(values[..values.size - 1], group, cut, inside) }
}

// The group is no wider than it has to be: none of the cuts could safely split it. This is what
// lets README.md say that an answer to an ASK is as narrow as the ways of dividing a crowd allow,
// and it's public so that it's listed among the program's claims.
pub proof fn group_is_narrow(values: [Int], own: Int, cuts: [Cut], promised: Int) {
  require promised > 0
  claim every cut in cuts {
    not can_split(group_of(values, own, cuts, promised), cut, promised)
  }

  last = cuts.last() else return
  earlier = cuts[..cuts.size - 1]
  group = group_of(values, own, earlier, promised)
  group_is_narrow(values, own, earlier, promised)
  prove every cut in cuts {
    not can_split(after_cut(group, own, last, promised), cut, promised)
  } by {
    sides_shrink(group, last, is_inside(own, last), cut)
  }
}

proof fn sides_shrink(group: [Int], made: Cut, inside: Bool, cut: Cut) {
  claim side(side(group, made, inside), cut, true).size <= side(group, cut, true).size
  claim side(side(group, made, inside), cut, false).size <= side(group, cut, false).size
  claim side(side(group, made, inside), made, not inside).size == 0

  if group.size > 0 { sides_shrink(group[..group.size - 1], made, inside, cut) }
}

// ## Why the parts can be divided one by one

proof fn cut_is_on_the_way(values: [Int], rest: [Int], cuts: [Cut], done: Int, promised: Int) {
  require 0 <= done < cuts.size and promised > 0 and is_final(rest, values, cuts[..done], promised)

  spec cut = cuts[done]
  claim if can_split(rest, cut, promised) {
    is_final(side(rest, cut, false), values, cuts[..done + 1], promised)
      and is_on_the_way(side(rest, cut, true), values, cuts, promised)
  } else {
    is_final(rest, values, cuts[..done + 1], promised)
  }

  prove every own in rest {
    group_of(values, own, cuts[..done + 1], promised) == after_cut(rest, own, cut, promised)
      and group_of(after_cut(rest, own, cut, promised), own, cuts, promised)
        == group_of(values, own, cuts, promised)
  } by {
    starting_again(values, own, cuts, done + 1, promised)
  }
}

// It makes no difference to stop partway, and go back to the first cut.
proof fn starting_again(values: [Int], own: Int, cuts: [Cut], done: Int, promised: Int) {
  require 0 <= done <= cuts.size and promised > 0

  spec part = group_of(values, own, cuts[..done], promised)
  claim group_of(part, own, cuts, promised) == group_of(values, own, cuts, promised)

  if done < cuts.size {
    starting_again(values, own, cuts[..cuts.size - 1], done, promised)
  } else {
    group_is_narrow(values, own, cuts, promised)
    narrow_group_stays(part, own, cuts, promised)
  }
}

proof fn narrow_group_stays(group: [Int], own: Int, cuts: [Cut], promised: Int) {
  require every cut in cuts { not can_split(group, cut, promised) }
  claim group_of(group, own, cuts, promised) == group

  if cuts.size > 0 {
    narrow_group_stays(group, own, cuts[..cuts.size - 1], promised)
  }
}

proof fn other_cuts_do_nothing(values: [Int], own: Int, cuts: [Cut], span: Cut, promised: Int) {
  require promised > 0 and every value in values { is_inside(value, span) }
  claim group_of(values, own, cuts.filter(cut => crosses(cut, span)), promised)
    == group_of(values, own, cuts, promised)
  claim every value in group_of(values, own, cuts, promised) { is_inside(value, span) }

  if cuts.size > 0 {
    other_cuts_do_nothing(values, own, cuts[..cuts.size - 1], span, promised)
  }
}
