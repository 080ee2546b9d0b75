import test_tabs { BoundingBox, css, open_tab, role }
import ../helpers { is_inside, largest_ranch, open_ranch, topics }

with test_tabs

test "the panel beside the charts has nothing to scroll sideways" {
  set_time_limit(120s)
  (width, height) = each((1240, 800), (1366, 768), (1920, 950))
  tab = open_tab("/")
  tab.resize(width, height)
  for topic in topics {
    tab.click(role(:tab, topic))
    expect not tab.overflows_horizontally(css("#assumptions"))
  }
}

test "no part of any topic overflows, and each control has room for its focus ring" {
  set_time_limit(120s)
  tab = if each(true, false) { open_tab("/") } else { open_ranch([], ranch: largest_ranch(2)) }
  width = each(360, 1239, 1240)
  tab.resize(width, 600)
  for topic in topics {
    tab.click(role(:tab, topic))
    for part in ["#assumptions", "[role=tablist]", ".groups", ".class-table"] {
      expect tab.count(css(part)) == 0 or not tab.overflows_horizontally(css(part))
    }

    // The panel clips what's in it only where it's beside the charts, and a cell always does.
    panel = tab.bounding_box(css("#assumptions"))
    for (parts, ring) in [
      (".groups", 8.0),
      (".groups :is(input, button, small, .class-table)", 4.0),
    ] {
      for box in tab.bounding_boxes(css(parts)) {
        // The panel may scroll up and down, so only its sides count.
        sides = BoundingBox { ..panel, y: box.y, height: box.height }
        expect is_inside(box, sides, room_beside: if width >= 1240 { ring } else { 0.0 })
      }
    }

    if tab.count(css(".class-table")) == 0 { continue }
    cells = tab.bounding_boxes(css(".class-table td:has(input)"))
    for i, box in tab.bounding_boxes(css(".class-table input")) {
      expect is_inside(box, cells[i], room_beside: 2.0)
    }
  }
}

test "each field in a table of cattle is under its own heading" {
  (topic, headings, fields) = each(
    ("Herd", "Class, Head, Weight, Gain, Eats", "head, weight, gain, intake"),
    ("Prices", "Class, Today, Gain, Buy back", "price, value of gain, buy-back"),
  )
  tab = open_tab("/")
  tab.click(role(:tab, topic))
  expect tab.texts(css(".class-table th")).join(", ") == headings
  expect tab.texts(css(".class-table td:first-child"))
    == ["Cows", "Older cows", "Bulls", "Yearlings", "Calves"]
  for at, field in fields.split_text(", ").list() {
    cell = css(".class-table tr:first-child td:nth-child({at + 2}) input")
    expect tab.name_of(cell) == "Cows: {field}"
  }
}
