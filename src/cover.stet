// A caller's cover: what she has released in this call, and what she's being asked to release.
// It belongs to her connection alone, and ends with it.
//
// Once she has signed in, only her cover looks at who she is. It gets the whole crowd's previews
// from crowd.stet, which isn't told, and uses her own cells only to pick hers from among them.
part privacy

import clock
import cores
import time
import ./crowd { Fact, Preview, crowd_size, every_preview, fits, fits_all }
import ./protocol { Question, Refusal }
import ./setup { Promise }
import ./staff { Employee, Staff, TopicId }
import ./timing

// She approves a preview by repeating its code, which she can only know by reading it. timing.stet
// says why the preview is frozen, and what the hold is for.
pub type Offer {
  pub readonly preview: Frozen<Preview>,
  pub readonly code: Text,
  pub readonly hold: Duration?,
}

fn Offer.about(self) -> TopicId {
  claim result == @preview.fact.about  // The claims below rely on this function.

  @preview.fact.about
}

// Only `Cover.approve` makes one, and the switchboard carries no other kind of fact.
pub type Approved { pub readonly fact: Fact }

// It's unique so that no code can go back to an earlier copy, and forget what was released.
pub unique type Cover {
  staff: Frozen<Staff>,
  promised: Promise,
  caller: Employee,
  released: List<Fact> = [],
  offered: Offer? = none,
}
  claim @staff.employees.has(@caller)
  // All that's been released is true, and together it fits at least the promised number.
  claim fits_all(@caller, @released)
  claim crowd_size(@staff, @released) >= @promised
  // That will still be so if she approves what's on offer, whose crowd is counted exactly.
  claim if @offered?.preview is some(preview) {
    fits(@caller, preview.fact)
      and preview.crowd >= @promised
      and preview.crowd == crowd_size(@staff, @released + [preview.fact])
  }

// Returns none if there's no such employee, or too few employees to keep the promise.
pub fn Cover.new(take list: Frozen<Staff>, id: Str, promised: Promise) -> Cover? {
  claim (result is not none) == (list.employee(id) is not none and list.size() >= promised)
  claim if result is some(made) {
    made.caller == list.employee(id)
      and made.promised == promised
      and identical(made.staff, list)
      and made.released.is_empty()
      and made.offered is none
  }

  if list.size() < promised { return none }
  caller = try list.employee(id)
  Cover { staff: list, promised, caller }
}

// Works out the answer to a question, and holds it until the caller approves or declines it.
// Returns none if the task is canceled first.
pub fn Cover.offer(edit self, question: Question, day: time.Date) -> Offer? {
  claim if result?.preview is some(preview) {
    preview.fact.about == question.about and preview.fact.day == day
  }

  claim if result is some(offer) {
    every_preview(@staff, @released, question, day, @promised) returns _
      and every_preview(@staff, @released, question, day, @promised).has(offer.preview.value)
      and offer.preview.words == offer.preview.fact.words(@staff)
  }

  // The code is six digits, drawn once for this offer from all that there are.
  claim clock.random_id.calls.size <= 1
  claim if result is some(offer) {
    offer.code.size == 6 and any clock.random_id(limit) returned drawn {
      limit == 1_000_000 and offer.code == drawn.zero_pad(6)
    }
  }

  claim @offered == result and @is_like(old self) and @released == old @released

  code = clock.random_id(1_000_000).zero_pad(6)

  // With a long staff list, this would hold up the other connections.
  @offered = cores.compute(() => @make_offer(question, day, code))
  @offered
}

fn Cover.make_offer(self, question: Question, day: time.Date, code: Str) -> Offer {
  claim every_preview(@staff, @released, question, day, @promised).has(result.preview.value)
  claim fits(@caller, result.preview.fact) and result.code == code

  previews = every_preview(@staff, @released, question, day, @promised)
  hold = timing.hold_for(question, previews)
  Offer { preview: Frozen.of(own_preview(previews, @caller)), code, hold }
}

// This mustn't stop early once it has found hers, as timing.stet explains.
fn own_preview(take previews: List<Preview>, caller: Employee) -> Preview {
  proved require previews.any(preview => fits(caller, preview.fact))
  claim (old previews).has(result) and fits(caller, result.fact)

  var own = 0
  for at, preview in previews {
    invariant if previews[..at].any(each => fits(caller, each.fact)) {
      own < at and fits(caller, previews[own].fact)
    }

    if preview.fact.fits(caller) { own = at }
  }

  previews.swap_remove(own)
}

// Releases what's on offer, if it's about this topic and has this code.
pub fn Cover.approve(edit self, about: TopicId, code: Text?) -> Approved fails Refusal {
  claim @is_like(old self)
  claim if fails { @released == old @released and @offered == old @offered }
  claim if old @offered is some(offer) and offer.about() == about {
    if code == offer.code {
      succeeds
        and result.fact == offer.preview.fact
        and @offered is none
        and @released == old @released + [offer.preview.fact]
    } else {
      fails Refusal.wrong_code
    }
  } else {
    fails Refusal.not_asked
  }

  offer = @offered else fail Refusal.not_asked
  if offer.about() != about { fail Refusal.not_asked }
  if code != offer.code { fail Refusal.wrong_code }
  @released.push(offer.preview.fact)
  approved = Approved { fact: offer.preview.fact }
  @offered = none
  approved
}

// Drops what's on offer. Returns false unless it's about this topic.
pub fn Cover.decline(edit self, about: TopicId) -> Bool {
  claim @is_like(old self) and @released == old @released
  claim result == (old @offered is some(offer) and offer.about() == about)
  claim if result { @offered is none } else { @offered == old @offered }

  if @offered?.about() != about { return false }
  @offered = none
  true
}

// ## The terms of the claims

spec fn Cover.is_like(self, other: Cover) -> Bool {
  identical(@staff, other.staff) and @promised == other.promised and @caller == other.caller
}
