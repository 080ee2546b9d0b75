import json
import test_tabs { BrowserTab, css, open_tab, role }
import ../helpers {
  choose, dates, enter, lane, open_file, open_ranch, readout, saved_in, season_line,
}
import ../model/small_ranch { cow_sales, small_ranch }
import ../store { Saved }

with test_tabs

test "a sale is added with the class, head, week and condition that were entered" {
  tab = open_ranch([])
  tab.click("Add a move: Sell cattle")
  tab.type("Class", "Yearlings")
  tab.type("Head to sell", "4")
  tab.type("In the week of", "May 31")
  tab.click("Call it off if the rain has come by then")
  tab.click("Add to plan")
  expect dates(tab) == ["May 31, rain or not"]
  expect lane(tab, saved_in(tab).moves[0].id) == ["4 sold", "4 sold", "4 sold"]
  tab.type("Cursor", "4")
  expect readout(tab, "#cash") == ["$16k", "$14.8k", "$14.8k"]
}

test "hay and weaning start in the week under the cursor" {
  tab = open_ranch([])
  tab.type("Cursor", "3")
  tab.click("Add a move: Buy hay")
  tab.type("Tons", "5")
  tab.click("Add to plan")
  tab.click("Add a move: Wean early")
  tab.click("Add to plan")
  expect dates(tab) == ["May 24", "May 24"]
  expect lane(tab, saved_in(tab).moves[0].id) == ["called off", "−$1.3k", "−$1.3k"]
  expect readout(tab, "#hay") == ["2 t", "7 t", "7 t"]
}

test "the form for hay asks for tons only while its box is unticked" {
  tab = open_ranch([])
  tab.click("Add a move: Buy hay")
  expect not tab.is_checked("Buy just enough") and tab.is_focused("Tons")
  tab.type("Tons", "7")
  tab.click("Buy just enough")
  expect not tab.is_visible("Tons")
  tab.click("Buy just enough")
  expect tab.is_visible("Tons") and tab.value("Tons") == "7"
}

test "bad tons don't hold up a purchase of just enough, and the next form starts unticked" {
  tab = open_ranch([])
  tab.click("Add a move: Buy hay")
  tab.type("Tons", each("", "0"))
  tab.click("Buy just enough")
  tab.click("Add to plan")
  expect tab.texts(css(".lane .band-title")) == ["Buy enough hay"]
  tab.click("Add a move: Buy hay")
  expect not tab.is_checked("Buy just enough")
}

test "a purchase can be switched either way, and each switch undone" {
  tab = open_ranch([Move { id: 1, week: 1, decision: :buy_hay(9) }])
  tab.click("Change: Buy 9 tons of hay")
  tab.click("Buy just enough")
  tab.click("Save")
  tab.click("Change: Buy enough hay")
  expect tab.is_checked("Buy just enough")

  // It has no tons of its own, so the form waits for some.
  tab.click("Buy just enough")
  tab.click("Save")
  expect tab.value("Tons") == ""
  tab.type("Tons", "5")
  tab.click("Save")
  for decision in [Decision.buy_hay(5), :buy_enough_hay] {
    expect saved_in(tab).moves == [Move { id: 1, week: 1, decision }]
    tab.click("Undo")
  }

  expect tab.is_visible("Change: Buy 9 tons of hay")
}

test "saving a form keeps the box that another tab ticked" {
  tab = open_ranch([Move { id: 1, week: 1, decision: :buy_hay(9) }])
  tab.click("Change: Buy 9 tons of hay")
  other = open_tab("/")
  other.click("Change: Buy 9 tons of hay")
  other.click("Buy just enough")
  other.click("Save")
  tab.type("In the week of", "May 31")
  tab.click("Save")
  expect saved_in(tab).moves == [Move { id: 1, week: 4, decision: :buy_enough_hay }]
}

test "a form with a bad count isn't sent, and leaving it changes nothing" {
  set_time_limit(120s)
  tab = open_ranch(cow_sales)
  tab.click("Change: Sell 20 cows")
  tab.type("Class", "Bulls")
  tab.type("Head to sell", each("", "0", "-3", "2.5", "100001"))
  tab.click("Save")
  expect tab.count(role(:dialog)) == 1
  tab.click("Cancel")
  expect tab.texts(css(".lane .band-title")) == ["Sell 20 older cows", "Sell 20 cows"]
  expect tab.is_disabled("Undo")
}

test "a move is changed in place, and removing it can be undone" {
  tab = open_ranch(cow_sales)
  tab.click("Change: Sell 20 older cows")
  tab.type("Head to sell", "1")
  tab.click("Save")
  tab.click("Change: Sell 20 cows")
  tab.click("Remove")
  expect tab.has_text(css(".question"), "Waiting to sell 1 older cow")
  tab.click("Undo")
  expect tab.texts(css(".lane .band-title")) == ["Sell 1 older cow", "Sell 20 cows"]
}

test "saving a move that another tab has removed puts it back" {
  tab = open_ranch(cow_sales)
  tab.click("Change: Sell 20 cows")
  other = open_tab("/")
  other.click("Change: Sell 20 cows")
  other.click("Remove")
  tab.type("Head to sell", "5")
  tab.click("Save")
  expect tab.texts(css(".lane .band-title")) == ["Sell 20 older cows", "Sell 5 cows"]
}

test "changing a move's week keeps all else about it" {
  set_time_limit(120s)
  decision =
    each(Decision.sell(:yearlings, 7), Decision.buy_hay(9), Decision.buy_enough_hay, Decision.wean)
  move = Move { id: 1, week: 2, decision, only_if_dry: each(false, true) }
  tab = open_ranch([move])
  tab.click(css(".lane button"))
  tab.type("In the week of", "May 31")
  tab.click("Save")
  expect saved_in(tab).moves == [Move { ..move, week: 4 }]
}

test "a move can be added after an earlier one was removed" {
  tab = open_ranch([cow_sales[1]])
  tab.click("Add a move: Wean early")
  tab.click("Add to plan")
  expect tab.texts(css(".lane .band-title")) == ["Sell 20 cows", "Wean early"]
}

test "a form that was left open spares a move that another tab added in its move's place" {
  tab = open_ranch(cow_sales)
  tab.click("Change: Sell 20 cows")
  other = open_tab("/")
  other.click("Change: Sell 20 cows")
  other.click("Remove")
  other.click("Add a move: Buy hay")
  other.click("Add to plan")
  tab.click(each("Save", "Remove"))
  expect tab.is_visible("Change: Buy 25 tons of hay")
}

test "saving a form keeps the week that another tab gave its move" {
  tab = open_ranch(cow_sales)
  tab.click("Change: Sell 20 cows")
  open_tab("/").type("Week to sell 20 cows", "1")
  tab.type("Head to sell", "5")
  tab.click("Save")
  expect saved_in(tab).moves[1] == Move { id: 2, week: 1, decision: :sell(:cows, 5) }
}

test "saving a sale's form keeps the class or the head that another tab gave it" {
  set_time_limit(120s)
  (theirs, mine, name) = each(
    (("Head to sell", "40"), ("Class", "Cows"), "Sell 40 cows"),
    (("Class", "Cows"), ("Head to sell", "50"), "Sell 50 cows"),
    (("Head to sell", "40"), ("Head to sell", "50"), "Sell 50 older cows"),
  )
  (tab, other) = (open_tab("/"), open_tab("/"))
  for opened in [tab, other] { opened.click("Change: Sell 70 older cows") }
  for (opened, (field, text)) in [(other, theirs), (tab, mine)] {
    opened.type(field, text)
    opened.click("Save")
  }

  expect tab.texts(css("[data-move='4'] .band-title")) == [name]
}

test "a new move isn't weighed because a removed one was" {
  tab = open_ranch(cow_sales)
  tab.click("Decision to weigh")
  tab.click(role(:option, "Waiting to sell 20 cows"))
  tab.click("Change: Sell 20 cows")
  tab.click("Remove")
  tab.click("Add a move: Buy hay")
  tab.click("Add to plan")
  expect tab.texts(css(".lane.weighed .band-title")) == ["Sell 20 older cows"]
}

test "a move and a pasture can be added whatever ids a file gave the others" {
  var ranch = small_ranch()
  ranch.pastures[1].id = Int.max_value()
  tab = open_ranch([Move { ..cow_sales[0], id: Int.max_value() }], ranch: ranch)
  tab.click("Add a move: Wean early")
  tab.click("Add to plan")
  tab.click(role(:tab, "Grass"))
  tab.click("Add a pasture")
  expect (saved_in(tab).moves.size, saved_in(tab).ranch.pastures.size) == (2, 3)
}

type Meanwhile = add | remove | slide | resize | flip
type FormEdit = nothing | head | week | condition | removal

test "a form changes just what was changed in it, whatever another tab did meanwhile" {
  set_time_limit(120s)
  step = Meanwhile.all[each(0..Meanwhile.all.size)]
  change = FormEdit.all[each(0..FormEdit.all.size)]
  tab = open_ranch([cow_sales[1]])
  tab.click("Change: Sell 20 cows")

  other = open_tab("/")
  act_on_plan(other, step)
  act_on_plan(other, :add)

  is_gone = step is :remove
  var others = saved_in(other).moves
  var expected = if is_gone { cow_sales[1] } else { others.remove(0) }
  match change {
    :nothing | :removal => {}
    :head => {
      tab.type("Head to sell", "5")
      expected.decision = :sell(:cows, 5)
    }
    :week => {
      tab.type("In the week of", "May 31")
      expected.week = 4
    }
    :condition => {
      tab.click("Call it off if the rain has come by then")
      expected.only_if_dry = false
    }
  }

  tab.click(if change is :removal { "Remove" } else { "Save" })
  var plan = saved_in(tab).moves
  if change is not :removal {
    expect Move { ..plan.remove(if is_gone { plan.size - 1 } else { 0 }), id: 2 } == expected
  }

  expect plan == others
}

fn act_on_plan(tab: BrowserTab, step: Meanwhile) {
  if step is :add {
    tab.click("Add a move: Sell cattle")
    return tab.click("Add to plan")
  }

  if step is :slide { return tab.type(css("[data-move='2'] input"), "1") }
  tab.click(css("[data-move='2'] button"))
  if step is :resize { tab.type("Head to sell", "9") }
  if step is :flip { tab.click("Call it off if the rain has come by then") }
  tab.click(if step is :remove { "Remove" } else { "Save" })
}

// This file's only move has the id of the sample's sale of older cows.
fn file_with_hay(tons: Amount) -> Text {
  json.encode(Saved {
    ranch: small_ranch(),
    moves: [Move { id: 4, week: 1, decision: :buy_hay(tons) }],
  })
}

const refusal = "Another ranch has replaced the one that this form was for, so nothing has changed."

test "a form that was left open leaves alone the sample that replaced its ranch" {
  set_time_limit(120s)
  tab = open_tab("/")
  open_file(tab, file_with_hay(10))
  tab.click("Change: Buy 10 tons of hay")
  other = open_tab("/")
  choose(other, "Go back to the sample ranch")
  other.click("Replace it")

  tab.type("Tons", "15")
  tab.click(each("Remove", "Save"))
  expect saved_in(tab) == store.first_visit and tab.is_visible(refusal)
}

// Picking a file is quicker to test than dropping one, which needs Chromium.
fn replace_with_file(tab: BrowserTab, text: Str) {
  choose(tab, "Open a file")
  tab.add_file("ranch.json", "application/json", text)
  tab.type(css("input[type=file]"), "ranch.json")
  tab.click("Replace it")
}

test "no form changes a ranch that replaced its own, however alike the two are" {
  set_time_limit(120s)
  button = each("Remove", "Save", "Add to plan", "Replace it")
  tab = open_ranch([Move { id: 4, week: 1, decision: :buy_hay(9) }])
  other = open_tab("/")
  replace_with_file(other, file_with_hay(10))

  if button == "Replace it" {
    choose(tab, "Go back to the sample ranch")
  } else {
    tab.click(
      if button == "Add to plan" { "Add a move: Buy hay" } else { "Change: Buy 10 tons of hay" }
    )
    tab.type("Tons", "15")
  }

  if each(false, true) { other.click("Undo") } else { replace_with_file(other, file_with_hay(9)) }
  tab.click(button)
  expect json.encode(saved_in(tab)) == file_with_hay(9)
  expect tab.is_visible(refusal) and tab.count(css("dialog")) == 0

  // A form that's opened on the new ranch works.
  tab.click("Change: Buy 9 tons of hay")
  tab.click("Remove")
  expect saved_in(tab).moves.is_empty()
}

test "a form still works on an opened ranch that another tab has only changed" {
  set_time_limit(120s)
  tab = open_ranch([])
  choose(tab, "Go back to the sample ranch")
  tab.click("Replace it")
  tab.click("Change: Sell 80 yearlings")

  other = open_tab("/")
  enter(other, "Ranch name", "Lazy J")
  act_on_plan(other, :slide)
  act_on_plan(other, :remove)
  tab.click("Remove")
  expect saved_in(tab).moves.map(move => move.id) == [3, 4] and not tab.is_visible(refusal)
}

fn has_warning(tab: BrowserTab) -> Bool { tab.count(css("#standing.broken")) > 0 }

fn expect_33_tons_on_oct_4(tab: BrowserTab) {
  expect not has_warning(tab)
  expect season_line(tab, "Hay bought")[2] == "−$24,094"
    and season_line(tab, "Reserve grazed")[2] == "$0"
  expect season_line(tab, "Where you end up") == ["$451,523", "$379,777", "$230,525"]
}

test "just enough hay on Oct 4 ends the warning, as it does after a reload, from a file or typed in" {
  set_time_limit(120s)
  tab = open_tab("/")
  expect has_warning(tab)
  tab.click("Add a move: Buy hay")
  tab.click("Buy just enough")
  tab.type("In the week of", "Oct 4")
  tab.click("Add to plan")
  expect_33_tons_on_oct_4(tab)

  tab.reload()
  choose(tab, "Save to a file")
  other = open_tab("/", browser: "phone")
  open_file(other, tab.downloads()[0].body)
  for opened in [tab, other] {
    expect lane(opened, saved_in(opened).moves[4].id) == ["called off", "called off", "33 tons"]
    expect_33_tons_on_oct_4(opened)
  }

  tab.click("Change: Buy enough hay")
  tab.click("Buy just enough")
  tab.type("Tons", "33")
  tab.click("Save")
  expect tab.is_visible("Change: Buy 33 tons of hay")
  expect_33_tons_on_oct_4(tab)
}
