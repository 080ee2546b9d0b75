// The three futures, and a record that holds one value for each.
import json { Json }

pub table Future | label: Str {
  soon           | "Rain soon"
  late           | "Rain late"
  dry            | "No rain"
}

pub data ByFuture<T> { soon: T, late: T, dry: T }
pub ByFuture<T: Json> is Json

pub fn ByFuture.of(self, future: Future) -> edit T {
  match future {
    :soon => @soon
    :late => @late
    :dry => @dry
  }
}

pub fn by_future<T: Owned>(value_for: fn(Future) -> T) -> ByFuture<T> {
  ByFuture { soon: value_for(:soon), late: value_for(:late), dry: value_for(:dry) }
}
