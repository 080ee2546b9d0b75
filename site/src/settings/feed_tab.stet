// The price of hay, and what feed that's left or missing counts for at turnout.
import ../results
import ../store { change_ranch }
import ../words
import ./field { Field, Group }
import ./trend { Curve, TrendFields }

pub view FeedTab() {
  market = store.ranch.market

  <Group title="The hay market">
    <Field
      label="Hay today, delivered"
      unit="$/ton"
      limits={:rate}
      value={market.hay_price}
      on.change={change_ranch(it => it.market.hay_price = value)}
    />
    <TrendFields
      name="Hay"
      trend={market.hay}
      on.change={change_ranch(it => it.market.hay = value)}
    />
    <Curve
      label="The price of hay each week"
      series={results.series(week => week.conditions.hay_cents_per_ton)}
      unit={100}
      write={price}
    />
  </Group>
  <Group title="Feed that's left" note="This is counted in your favor at turnout.">
    <Field
      label="Hay on hand is worth"
      unit="$/ton"
      limits={:rate}
      value={market.hay_value}
      on.change={change_ranch(it => it.market.hay_value = value)}
    />
    <Field
      label="Spare grass is worth"
      unit="$/ton"
      limits={:rate}
      value={market.grass_value}
      on.change={change_ranch(it => it.market.grass_value = value)}
    />
  </Group>
  <Group
    title="Running short"
    note="Grazing the reserve costs you next year's grass, and unfed cattle lose condition. These put a price on each."
  >
    <Field
      label="Grazing the reserve costs"
      unit="$/ton"
      limits={:rate}
      value={market.reserve_cost}
      on.change={change_ranch(it => it.market.reserve_cost = value)}
    />
    <Field
      label="Missing feed costs"
      unit="$/ton"
      limits={:rate}
      value={market.shortage_cost}
      on.change={change_ranch(it => it.market.shortage_cost = value)}
    />
  </Group>
}

fn price(cents: Int) -> Text { words.short_dollars(cents / 100) }
