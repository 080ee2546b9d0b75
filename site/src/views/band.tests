import test_tabs { BoundingBox, css, open_tab }

with test_tabs

fn are_apart(a: BoundingBox, b: BoundingBox) -> Bool {
  padded = BoundingBox { x: a.x - 1.0, y: a.y - 1.0, width: a.width + 2.0, height: a.height + 2.0 }
  not padded.overlaps(b)
}

test "the top label of the sample's Hay is clear of the bottom one of its Grass" {
  set_time_limit(120s)
  tab = open_tab("/")
  tab.resize(1366, 800)
  hay = tab.bounding_box(css("#hay .gridline span", text: "100 t"))
  expect are_apart(hay, tab.bounding_box(css("#grass .zero span")))
}
