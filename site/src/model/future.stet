// The three futures, and a record that holds one value for each.
import json { Json }

pub table Future | label: Str  | condition: Str {
  soon           | "Rain soon" | "if rain comes soon"
  late           | "Rain late" | "if rain comes late"
  dry            | "No rain"   | "if the rain fails"
}

pub data ByFuture<T> { soon: T, late: T, dry: T }
pub ByFuture<T: Json> is Json

pub fn ByFuture.of(self, future: Future) -> edit T {
  match future {
    :soon => @soon
    :late => @late
    :dry => @dry
  }
}

pub fn by_future<T: Owned>(value_for: fn(Future) -> T) -> ByFuture<T> {
  ByFuture { soon: value_for(:soon), late: value_for(:late), dry: value_for(:dry) }
}
