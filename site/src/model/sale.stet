// Which animals a sale really takes.
import ./herd { ByClass, Class, Herd }
import ./plan { Count }

// The calves that are still on a cow.
pub fn nursing_calves(herd: Herd, is_weaned: Bool) -> Int {
  claim 0 <= result <= herd.calves and result <= herd.cows + herd.older_cows

  if is_weaned { 0 } else { min(herd.calves, herd.cows + herd.older_cows) }
}

// Takes as many of each class as were asked for, or all that are left. A cow that's sold before
// weaning takes her calf with her.
pub fn pick_for_sale(herd: Herd, is_weaned: Bool, asked: ByClass<Count>) -> Herd {
  claim every class: Class { result.of(class) <= herd.of(class) }
  claim every class: Class {
    if class != :calves or is_weaned { result.of(class) == min(asked.of(class), herd.of(class)) }
  }

  claim min(asked.calves, herd.calves) <= result.calves
  claim result.calves <= asked.calves + result.cows + result.older_cows

  cows = min(asked.cows, herd.cows)
  older_cows = min(asked.older_cows, herd.older_cows)
  mothers = herd.cows + herd.older_cows
  pairs = if mothers == 0 {
    0
  } else {
    nursing_calves(herd, is_weaned) * (cows + older_cows) / mothers
  }

  ByClass {
    cows,
    older_cows,
    bulls: min(asked.bulls, herd.bulls),
    yearlings: min(asked.yearlings, herd.yearlings),
    calves: min(asked.calves + pairs, herd.calves),
  }
}
