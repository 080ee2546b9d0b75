// When the rain comes, and what the grass does without it and with it.
import ../results
import ../store { change_ranch }
import ../words
import ./field { Field, Group, NumberBox }
import ./trend { Curve, TrendFields }

pub view RainTab() {
  weather = store.ranch.weather

  <Group
    title="The three futures"
    note="The drought breaks on {results.date_of(weather.soon_after)}, on {results.date_of(weather.late_after)}, or not at all."
  >
    <Field
      label="Rain soon comes after"
      unit="weeks"
      limits={:weeks}
      value={weather.soon_after}
      on.change={change_ranch(it => it.weather.soon_after = value)}
    />
    <Field
      label="Rain late comes after"
      unit="weeks"
      limits={:weeks}
      value={weather.late_after}
      on.change={change_ranch(it => it.weather.late_after = value)}
    />
    if weather.soon_after > weather.late_after {
      <p class="caution">"These are out of order, since rain soon comes after rain late."</p>
    }
  </Group>
  <Group title="Growth in a normal year" note="Pounds an acre, in each week of the month.">
    <div class="months">
      for month, name in words.month_names key month {
        <label>
          {name}
          <NumberBox
            label="Growth in {name}"
            limits={:rate}
            value={weather.normal_growth[month]}
            on.change={change_ranch(it => it.weather.normal_growth[month] = value)}
          />
        </label>
      }
    </div>
  </Group>
  <Group title="Growth this year" note="It starts at 100% of normal.">
    <TrendFields
      name="Growth"
      trend={weather.growth}
      on.change={change_ranch(it => it.weather.growth = value)}
    />
    <Curve
      label="Pounds grown on an acre each week"
      series={results.series(week => week.conditions.growth)}
      unit={1000}
      write={pounds}
    />
  </Group>
}

fn pounds(thousandths: Int) -> Text { "{thousandths / 1000} lb" }
