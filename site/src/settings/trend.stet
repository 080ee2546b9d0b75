// The four numbers of a trend, and a small chart of the curve that they make.
import ../drawing { scale_for }
import ../model/future { ByFuture }
import ../model/ranch { Trend }
import ../views/band { Gridlines, Lines, Picture, Plot }
import ./field { NumberBox }

pub view TrendFields(name: Str, trend: Trend, on.change: Trend) {
  <div class="trend">
    <span>"While it's dry, goes to"</span>
    <NumberBox
      label="{name} while dry, percent"
      limits={:percent}
      value={trend.dry_level}
      on.change={on.change(Trend { ..trend, dry_level: value })}
    />
    <span>"% in"</span>
    <NumberBox
      label="{name} while dry, weeks"
      limits={:weeks}
      value={trend.dry_weeks}
      on.change={on.change(Trend { ..trend, dry_weeks: value })}
    />
    <span>"weeks"</span>
    <span>"After rain, goes to"</span>
    <NumberBox
      label="{name} after rain, percent"
      limits={:percent}
      value={trend.wet_level}
      on.change={on.change(Trend { ..trend, wet_level: value })}
    />
    <span>"% in"</span>
    <NumberBox
      label="{name} after rain, weeks"
      limits={:weeks}
      value={trend.wet_weeks}
      on.change={on.change(Trend { ..trend, wet_weeks: value })}
    />
    <span>"weeks"</span>
  </div>
}

pub view Curve(label: Str, series: ByFuture<List<Int>>, unit: Int, write: fn(Int) -> Text) {
  live scale = scale_for(series.soon + series.late + series.dry, 4, unit: unit)

  <div class="curve">
    <Plot>
      <Gridlines scale={@scale} write={write}/>
      <Picture label={label}><Lines scale={@scale} series={series}/></Picture>
    </Plot>
  </div>
}
