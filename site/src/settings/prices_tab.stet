// The rancher's guesses at what cattle will bring, and cost to keep and to buy back.
import ../model/future { Future }
import ../model/herd { Class }
import ../results
import ../store { change_ranch, change_stock }
import ../words
import ./class_table { ClassTable }
import ./field { Field, Group, NumberBox }
import ./trend { Curve, TrendFields }

pub view PricesTab() {
  market = store.ranch.market

  <Group
    title="Cattle prices"
    note="Today's weight and later gain are in dollars a hundredweight. Buying back is in dollars a head."
  >
    <ClassTable label="Cattle prices" columns={PriceColumn.all} heading={column => column.heading}>
      view entry(class, column) { <PriceBox kind={class} column={column}/> }
    </ClassTable>
    <Field
      label="Trucking and commission"
      unit="%"
      limits={:fine}
      value={market.selling_cost}
      on.change={change_ranch(it => it.market.selling_cost = value)}
    />
    <Field
      label="Upkeep for each head"
      unit="$/week"
      limits={:fee}
      value={market.upkeep}
      on.change={change_ranch(it => it.market.upkeep = value)}
    />
  </Group>
  <Group title="The cattle market" note="It starts at 100% of today's prices.">
    <TrendFields
      name="Cattle"
      trend={market.cattle}
      on.change={change_ranch(it => it.market.cattle = value)}
    />
    <Curve
      label="Cattle prices each week"
      series={results.series(week => week.conditions.cattle_level)}
      unit={10}
      write={percent}
    />
  </Group>
  <Group
    title="Buying back"
    note="Each cow or bull that you sell is replaced at turnout, at this share of its buy-back price."
  >
    for future in Future.all {
      <Field
        label={words.capitalized(future.condition)}
        unit="%"
        limits={:percent}
        value={market.buy_back.of(future)}
        on.change={change_ranch(it => it.market.buy_back.of(future) = value)}
      />
    }
  </Group>
}

table PriceColumn | heading: Str | label: Str {
  price           | "Today"      | "price"
  gain_price      | "Gain"       | "value of gain"
  buy_back        | "Buy back"   | "buy-back"
}

view PriceBox(kind: Class, column: PriceColumn) {
  stock = store.ranch.herd.of(kind)
  label = "{kind.label}: {column.label}"

  match column {
    :price => <NumberBox
      label={label}
      limits={:rate}
      value={stock.price}
      on.change={change_stock(kind, it => it.price = value)}
    />
    :gain_price => <NumberBox
      label={label}
      limits={:rate}
      value={stock.gain_price}
      on.change={change_stock(kind, it => it.gain_price = value)}
    />
    :buy_back => if kind.is_breeding {
      <NumberBox
        label={label}
        limits={:amount}
        value={stock.buy_back}
        on.change={change_stock(kind, it => it.buy_back = value)}
      />
    }
  }
}

fn percent(thousandths: Int) -> Text { "{thousandths / 10}%" }
