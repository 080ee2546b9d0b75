// The classes of cattle, and a record that holds one value for each.
import json { Json }

// Breeding stock that's sold has to be bought back. The rest was going to market anyway.
pub table Class | label: Str   | one: Str    | many: Str    | is_breeding: Bool {
  cows          | "Cows"       | "cow"       | "cows"       | true
  older_cows    | "Older cows" | "older cow" | "older cows" | true
  bulls         | "Bulls"      | "bull"      | "bulls"      | true
  yearlings     | "Yearlings"  | "yearling"  | "yearlings"  | false
  calves        | "Calves"     | "calf"      | "calves"     | false
}

pub Class is Json

pub data ByClass<T> { cows: T, older_cows: T, bulls: T, yearlings: T, calves: T }
pub ByClass<T: Json> is Json

pub fn ByClass.of(self, class: Class) -> edit T {
  match class {
    :cows => @cows
    :older_cows => @older_cows
    :bulls => @bulls
    :yearlings => @yearlings
    :calves => @calves
  }
}

pub fn by_class<T: Owned>(value_for: fn(Class) -> T) -> ByClass<T> {
  ByClass {
    cows: value_for(:cows),
    older_cows: value_for(:older_cows),
    bulls: value_for(:bulls),
    yearlings: value_for(:yearlings),
    calves: value_for(:calves),
  }
}

pub type Head = Int where 0 <= it <= 100_000
pub type Herd = ByClass<Head>

pub fn head_in(herd: Herd) -> Int {
  claim result == Class.all.sum(class => herd.of(class))

  herd.cows + herd.older_cows + herd.bulls + herd.yearlings + herd.calves
}

// Adds up something that's given for each head, such as a price or an appetite.
pub fn total(herd: Herd, per_head: ByClass<Int>) -> Int {
  claim result == worth(herd, per_head)

  herd.cows * per_head.cows
    + herd.older_cows * per_head.older_cows
    + herd.bulls * per_head.bulls
    + herd.yearlings * per_head.yearlings
    + herd.calves * per_head.calves
}

pub spec fn worth(herd: Herd, per_head: ByClass<Int>) -> Int {
  Class.all.sum(class => herd.of(class) * per_head.of(class))
}
