// Which animals a sale really takes.
import ./herd { ByClass, Class, Herd }
import ./plan { Count }

spec fn mothers_in(herd: Herd) -> Int { herd.cows + herd.older_cows }

// These are that many cows' share of the herd's nursing calves, rounded down.
spec fn is_share_of(calves: Int, cows: Int, herd: Herd) -> Bool {
  if mothers_in(herd) == 0 { return calves == 0 }
  0 <= min(herd.calves, mothers_in(herd)) * cows - calves * mothers_in(herd) < mothers_in(herd)
}

// The calves that have left since the herd was `start` are the share of the cows that have.
pub spec fn is_counted_from(herd: Herd, start: Herd) -> Bool {
  mothers_in(herd) <= mothers_in(start)
    and is_share_of(start.calves - herd.calves, mothers_in(start) - mothers_in(herd), start)
}

// The calves that are still on a cow.
pub fn nursing_calves(herd: Herd, is_weaned: Bool) -> Int {
  claim 0 <= result <= herd.calves and result <= mothers_in(herd)
  claim if is_weaned { result == 0 } else { result == herd.calves or result == mothers_in(herd) }

  if is_weaned { 0 } else { min(herd.calves, herd.cows + herd.older_cows) }
}

// The calves that leave along with this many more of the herd's cows. It's a running count, which
// began when the herd was `start`, so the fractions of a calf add up from one sale to the next.
pub fn calves_at_side(herd: Herd, start: Herd, is_weaned: Bool, cows: Count) -> Count {
  claim if is_weaned {
    result == 0
  } else if is_counted_from(herd, start) {
    is_share_of(
      start.calves - herd.calves + result,
      mothers_in(start) - mothers_in(herd) + cows,
      start,
    )
  }

  if is_weaned { return 0 }
  cows_gone = start.cows + start.older_cows - herd.cows - herd.older_cows
  share_of(cows_gone + cows, start) - (start.calves - herd.calves)
}

fn share_of(cows: Count, herd: Herd) -> Count {
  claim is_share_of(result, cows, herd)

  mothers = herd.cows + herd.older_cows
  if mothers == 0 { 0 } else { nursing_calves(herd, false) * cows / mothers }
}

// Takes as many of each class as were asked for, or all that are left. A cow that's sold before
// weaning takes her calf with her.
pub fn pick_for_sale(herd: Herd, start: Herd, is_weaned: Bool, asked: ByClass<Count>) -> Herd {
  proved require is_weaned or is_counted_from(herd, start)
  claim every class: Class { result.of(class) <= herd.of(class) }
  claim every class: Class {
    if class != :calves or is_weaned { result.of(class) == min(asked.of(class), herd.of(class)) }
  }

  claim min(asked.calves, herd.calves) <= result.calves
  claim result.calves <= asked.calves + result.cows + result.older_cows
  claim result.calves == min(
    asked.calves + calves_at_side(herd, start, is_weaned, result.cows + result.older_cows),
    herd.calves,
  )

  // Before weaning, a sale never adds to the calves that have no cow.
  claim if not is_weaned {
    (herd.calves - result.calves) - (mothers_in(herd) - mothers_in(result))
      <= max(herd.calves - mothers_in(herd), 0)
  }

  cows = min(asked.cows, herd.cows)
  older_cows = min(asked.older_cows, herd.older_cows)
  pairs = calves_at_side(herd, start, is_weaned, cows + older_cows)
  ByClass {
    cows,
    older_cows,
    bulls: min(asked.bulls, herd.bulls),
    yearlings: min(asked.yearlings, herd.yearlings),
    calves: min(asked.calves + pairs, herd.calves),
  }
}
