// The rules for dividing a crowd, for an ASK and for a CHECK, and for which answer the blanks get.
part of crowd

import ./topic { Topic }
import ./widening

// An answer, and how many of the crowd get it.
data Share { answer: Answer, size: Size }

// Gives each group of values an answer, as narrow as the promise allows.
fn Crowd.divide_for_ask(self, column: Topic, promised: Promise) -> List<Share> {
  proved require @values.is_sorted() and @values.size >= promised
  claim is_division(result, self, promised)
  claim every share in result {
    is_asks_answer(share.answer, self, column.cuts(@values), promised)
  }

  must_share_blanks = @must_share_blanks(promised)
  last = @values[@values.size - 1]
  cuts = column.cuts(@values)
  groups = widening.divide(@values, cuts, promised)
  var shares = List<Share>()
  for done, each in groups {
    invariant every share in shares {
      is_counted(share, self, promised) and is_asks_answer(share.answer, self, cuts, promised)
    }

    invariant shares.size == done and every at in 0..done {
      every value in groups[at] { allows(shares[at].answer, value) }
    }

    var group = copy each

    // Blanks that can't have an answer of their own share the one that has the last value.
    or_unknown = must_share_blanks and group.has(last)
    size = group.size + if or_unknown { @blanks } else { 0 }
    group.dedup()
    answer = Answer.one_of(group, or_unknown)
    proof widening.group_hides_caller(@values, each[0], cuts, promised)
    proof answer_counts_group(answer, @values, each[0], cuts, promised)
    shares.push(Share { answer, size })
  }

  if @blanks > 0 and not must_share_blanks { shares.push(@unknown()) }
  shares
}

// Gives each side of the boundary an answer, once the boundary has been placed.
fn Crowd.divide_for_check(self, column: Topic, asked: Boundary, promised: Promise) -> List<Share> {
  proved require @values.is_sorted() and @values.size >= promised
  claim is_division(result, self, promised)
  claim every share in result {
    is_checks_answer(share.answer, self, column.place_boundary(asked, @values, promised), promised)
  }

  // What's withheld is withheld from the blanks too, or it would say that the caller has a value.
  boundary = column.place_boundary(asked, @values, promised) else return [@withheld()]
  inside = boundary.count_side(@values, true)
  outside = boundary.count_side(@values, false)

  // Blanks that can't have an answer of their own share the smaller side, or the only one.
  must_share_blanks = @must_share_blanks(promised)
  is_inside_shared = outside == 0 or 0 < inside < outside
  var shares = List<Share>()
  if inside > 0 {
    shares.push(@side(boundary, true, must_share_blanks and is_inside_shared))
  }

  if outside > 0 {
    shares.push(@side(boundary, false, must_share_blanks and not is_inside_shared))
  }

  if @blanks > 0 and not must_share_blanks { shares.push(@unknown()) }
  shares
}

fn Crowd.side(self, boundary: Boundary, is_inside: Bool, or_unknown: Bool) -> Share {
  proved require @values.is_sorted()
  claim result.answer == :side(boundary, is_inside, or_unknown)
    and result.size == @count(result.answer)
  claim result.size >= topic.side_size(@values, boundary, is_inside)

  size = boundary.count_side(@values, is_inside) + if or_unknown { @blanks } else { 0 }
  Share { answer: :side(boundary, is_inside, or_unknown), size }
}

// There are blanks, but too few for an answer of their own.
fn Crowd.must_share_blanks(self, promised: Promise) -> Bool { 0 < @blanks < promised }

fn Crowd.unknown(self) -> Share { Share { answer: :unknown, size: @blanks } }

fn Crowd.withheld(self) -> Share { Share { answer: :withheld, size: @values.size + @blanks } }

// ## The terms of the claims

// The share is just those who fit its answer, and they're enough.
spec fn is_counted(share: Share, crowd: Crowd, promised: Int) -> Bool {
  share.size == crowd.count(share.answer) and share.size >= promised
}

// Each of the crowd is in one share, and no other.
spec fn is_division(shares: [Share], crowd: Crowd, promised: Int) -> Bool {
  (every share in shares { is_counted(share, crowd, promised) }) and every cell: Int? {
    if crowd.has(cell) {
      (any hers in shares { allows_cell(hers.answer, cell) }) and every hers in shares {
        every other in shares {
          if allows_cell(hers.answer, cell) and allows_cell(other.answer, cell) { other == hers }
        }
      }
    }
  }
}

// Those who have a value get their group. Blanks get an answer of their own if they can, and
// otherwise share the one that has the greatest value.
spec fn is_asks_answer(answer: Answer, crowd: Crowd, cuts: [widening.Cut], promised: Int) -> Bool {
  match answer {
    :one_of(given, or_unknown) => given.is_sorted()
      and given.size > 0
      and (every own in given {
        given == widening.group_of(crowd.values, own, cuts, promised).deduped()
      })
      and crowd.values.last() is some(greatest)
      and or_unknown == (must_share_blanks_spec(crowd, promised) and given.has(greatest))
    :unknown => not must_share_blanks_spec(crowd, promised)
    else => false
  }
}

// Those who have a value get their side. Blanks get an answer of their own if they can. Otherwise
// they share the only side, or the one with fewer people, which on a tie is the outside.
spec fn is_checks_answer(answer: Answer, crowd: Crowd, placed: Boundary?, promised: Int) -> Bool {
  match answer {
    :side(boundary, is_inside, or_unknown) => {
      here = topic.side_size(crowd.values, boundary, is_inside)
      across = topic.side_size(crowd.values, boundary, not is_inside)
      is_shared = across == 0 or here < across or (here == across and not is_inside)
      placed == boundary
        and here > 0
        and or_unknown == (must_share_blanks_spec(crowd, promised) and is_shared)
    }
    :unknown => placed is not none and not must_share_blanks_spec(crowd, promised)
    :withheld => placed is none
    :one_of(_, _) => false
  }
}

// This is kept apart from `Crowd.must_share_blanks`, so that one slip can't change both.
spec fn must_share_blanks_spec(crowd: Crowd, promised: Int) -> Bool {
  crowd.blanks > 0 and crowd.blanks < promised
}

// ## Lemmas

// An answer that lists a group's values is true of just as many values as the group has.
proof fn answer_counts_group(
  answer: Answer,
  values: [Int],
  own: Int,
  cuts: [widening.Cut],
  promised: Int,
) {
  spec group = widening.group_of(values, own, cuts, promised)

  require every value: Int { allows(answer, value) == group.has(value) }

  claim group.size == values.count(value => allows(answer, value))

  // The group and the answer pick out the same values, so they count the same.
  count_same(values, value => group.has(value), value => allows(answer, value))
  widening.group_is_whole(values, own, cuts, promised)
}
