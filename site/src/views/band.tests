import test_tabs { BoundingBox, BrowserTab, css, open_tab, role }
import ../helpers {
  drag, is_inside, largest_ranch, open_on_touch_screen, open_ranch, sale_line, x_of,
}
import ../model/plan { Move }
import ../model/sample { sample_moves, sample_ranch }
import ../model/small_ranch { small_ranch }

with test_tabs

fn are_apart(a: BoundingBox, b: BoundingBox) -> Bool {
  padded = BoundingBox { x: a.x - 1.0, y: a.y - 1.0, width: a.width + 2.0, height: a.height + 2.0 }
  not padded.overlaps(b)
}

test "the top label of the sample's Hay is clear of the bottom one of its Grass" {
  set_time_limit(120s)
  tab = open_tab("/")
  tab.resize(1366, 800)
  hay = tab.bounding_box(css("#hay .gridline span", text: "100 t"))
  expect are_apart(hay, tab.bounding_box(css("#grass .zero span")))
}

// Names each label that leaves its chart, or comes within a pixel of another.
fn misplaced_labels(tab: BrowserTab, charts: [Str]) -> List<Text> {
  var seen = List<(Text, BoundingBox)>(), faults = List<Text>()
  for chart in charts {
    frame = tab.bounding_box(css(chart))
    labels =
      css("{chart} :is(.band-title, .gridline span, .month, .key, .deadline span, .tag span)")
    texts = tab.texts(labels)
    for at, box in tab.bounding_boxes(labels) {
      name = "{chart} {texts[at]}"
      if not is_inside(box, frame) { faults.push("{name} is outside") }
      for (other, other_box) in seen {
        if not are_apart(box, other_box) { faults.push("{name} touches {other}") }
      }

      seen.push((name, box))
    }
  }

  faults
}

type Crowding = as_it_is | in_debt | longest_season | short_pasture | largest_numbers

test "every chart's labels are inside it and clear of one another, on a phone and a laptop" {
  set_time_limit(120s)
  var ranch = sample_ranch, moves = sample_moves
  match Crowding.all[each(0..Crowding.all.size)] {
    :as_it_is => {}
    :in_debt => ranch.cash = -100_000
    :longest_season => {
      // February begins as late as a month can, and still be named.
      (ranch.weeks, ranch.start.day, ranch.hay_tons) = (44, 13, 260)
      (ranch.weather.soon_after, ranch.weather.late_after) = (49, 50)
      moves = moves.map(move => Move { ..move, only_if_dry: false })
    }
    :short_pasture => ranch.pastures[3].standing_per_acre = 190
    :largest_numbers => ranch = largest_ranch(2)
  }

  tab = open_ranch(moves, ranch: ranch)
  for width in [360, 1280] {
    tab.resize(width, 800)
    charts = ["#waiting", "[data-move='4']", "#grass", "#hay", "#head", "#cash"]
    expect misplaced_labels(tab, charts) == []

    // The axis is checked by itself, since the others scroll under it.
    expect misplaced_labels(tab, ["#axis"]) == []
    for topic in ["Rain", "Prices", "Feed"] {
      tab.click(role(:tab, topic))
      expect misplaced_labels(tab, [".curve"]) == []
    }
  }
}

test "the labels of a move and of the last safe week fit a phone, on either side of the middle" {
  set_time_limit(120s)

  // With no grass, the hay lasts a week for each 7 tons, and more has to be bought by then.
  week = each(18, 20, 21, 22, 32)
  var ranch = small_ranch()
  (ranch.weeks, ranch.weaning.usual_after, ranch.hay_tons) = (44, 52, 7 * week)
  ranch.pastures.clear()
  tab = open_ranch(
    [Move { id: 1, week, decision: :buy_hay(500), only_if_dry: false }],
    ranch: ranch,
  )
  tab.resize(360, 800)
  expect tab.value("Cursor") == "{week}"
  expect misplaced_labels(tab, ["#waiting", ".lane"]) == []
  expect is_inside(tab.bounding_box(css(".deadline span")), tab.bounding_box(css("#waiting .plot")))
}

test "a swipe up on the months or a chart leaves the cursor, and one along them brings it" {
  set_time_limit(120s)
  tab = open_on_touch_screen(390, 800)
  line = each(css("#axis .plot"), css("#waiting .plot"), sale_line)
  drag(tab, line, x_of(tab, 7), 5.0, -100.0, by_finger: true)
  expect tab.value("Cursor") == "15"
  drag(tab, line, x_of(tab, 7), x_of(tab, 11) - x_of(tab, 7), 0.0, by_finger: true)
  expect tab.value("Cursor") == "11"
}
