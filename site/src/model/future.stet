// The three futures, and a record that holds one value for each.
import json { Json }

pub table Future | label: Str  | condition: Str {
  soon           | "Rain soon" | "if rain comes soon"
  late           | "Rain late" | "if rain comes late"
  dry            | "No rain"   | "if the rain fails"
}

pub data ByFuture<T> { soon: T, late: T, dry: T }
pub ByFuture<T: Json> is Json

pub fn ByFuture.of(self, future: Future) -> edit T {
  match future {
    :soon => @soon
    :late => @late
    :dry => @dry
  }
}

pub fn by_future<T: Owned>(value_for: fn(Future) -> T) -> ByFuture<T> {
  ByFuture { soon: value_for(:soon), late: value_for(:late), dry: value_for(:dry) }
}

// The future with the largest figure, or the driest of those that tie. The table above runs from
// the wettest to the driest, so a drier future has a larger `Int`.
pub fn driest_with_most(figures: ByFuture<Int>) -> Future {
  claim every other: Future { figures.of(other) <= figures.of(result) }
  claim every drier: Future {
    if Int(drier) > Int(result) { figures.of(drier) < figures.of(result) }
  }

  most = max(figures.soon, max(figures.late, figures.dry))
  if figures.dry == most { :dry } else if figures.late == most { :late } else { :soon }
}

expect [(3, 2, 1), (2, 2, 1), (2, 1, 2), (0, 0, 0)].map(
  ((soon, late, dry)) => driest_with_most(ByFuture { soon, late, dry })
) == [:soon, :late, :dry, :dry]
