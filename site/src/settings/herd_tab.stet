// The ranch, its season and its cattle.
import ../model/herd { Class }
import ../results
import ../store { change_ranch, change_stock }
import ./class_table { ClassTable }
import ./field { Field, Group, NumberBox }
import ./first_week { FirstWeekField }

pub view HerdTab() {
  herd = store.ranch.herd
  without_cow = herd.calves.head - herd.cows.head - herd.older_cows.head
  weaning = store.ranch.weaning

  <Group
    title="Cattle"
    note="Weight is in pounds, and gain in pounds a day. What they eat each day is a percentage of their weight."
  >
    <ClassTable label="Cattle" columns={StockColumn.all} heading={column => column.heading}>
      view entry(class, column) { <StockBox kind={class} column={column}/> }
    </ClassTable>
    if without_cow > 0 {
      <p class="caution">
        "{without_cow.with_noun("calf has", "calves have")} no cow, and will need neither milk nor a ration until weaning."
      </p>
    }
  </Group>
  <Group
    title="Weaning"
    note="Unless you wean early, calves come off on {results.date_of(weaning.usual_after)}."
  >
    <Field
      label="Usual weaning after"
      unit="weeks"
      limits={:weeks}
      value={weaning.usual_after}
      on.change={change_ranch(it => it.weaning.usual_after = value)}
    />
    <Field
      label="A nursing cow eats an extra"
      unit="lb/day"
      limits={:fine}
      value={weaning.milk_pounds}
      on.change={change_ranch(it => it.weaning.milk_pounds = value)}
    />
    <Field
      label="A weaned calf's ration"
      unit="$/day"
      limits={:fee}
      value={weaning.ration_cost}
      on.change={change_ranch(it => it.weaning.ration_cost = value)}
    />
  </Group>
  <Season/>
}

table StockColumn | heading: Str {
  head            | "Head"
  weight          | "Weight"
  gain            | "Gain"
  intake          | "Eats"
}

view StockBox(kind: Class, column: StockColumn) {
  stock = store.ranch.herd.of(kind)
  label = "{kind.label}: {column.name}"

  match column {
    :head => <NumberBox
      label={label}
      limits={:head}
      value={stock.head}
      on.change={change_stock(kind, it => it.head = value)}
    />
    :weight => <NumberBox
      label={label}
      limits={:rate}
      value={stock.weight}
      on.change={change_stock(kind, it => it.weight = value)}
    />
    :gain => <NumberBox
      label={label}
      limits={:fine}
      value={stock.daily_gain}
      on.change={change_stock(kind, it => it.daily_gain = value)}
    />
    :intake => <NumberBox
      label={label}
      limits={:fine}
      value={stock.intake}
      on.change={change_stock(kind, it => it.intake = value)}
    />
  }
}

view Season() {
  <Group
    title="Ranch and season"
    note="Moves and rains are counted from the first week, so they shift along with it."
  >
    <label class="field wide">
      <span>"Ranch name"</span>
      <input value={store.ranch.name} on.change={change_ranch(it => it.name = value.trim())}/>
    </label>
    <FirstWeekField/>
    <Field
      label="Season length"
      unit="weeks"
      limits={:season_length}
      value={store.ranch.weeks}
      on.change={change_ranch(it => it.weeks = value)}
    />
    <Field
      label="Cash at the start"
      unit="$"
      limits={:balance}
      value={store.ranch.cash}
      on.change={change_ranch(it => it.cash = value)}
    />
  </Group>
}
