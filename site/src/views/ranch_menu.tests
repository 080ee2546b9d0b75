import test_tabs { css, open_tab, role }
import ../helpers { choose, enter, open_file, open_ranch, saved_in }
import ../model/small_ranch { cow_sales, small_ranch }

with test_tabs

test "a ranch that's saved to a file opens in another browser" {
  tab = open_ranch(cow_sales)
  choose(tab, "Save to a file")
  other = open_tab("/", browser: "phone")
  open_file(other, tab.downloads()[0].body)
  expect saved_in(other) == saved_in(tab) and other.count(role(:dialog)) == 0
}

test "a file that's damaged, out of range or uses an id twice changes nothing" {
  set_time_limit(120s)
  good = json.encode(Saved { ranch: small_ranch(), moves: cow_sales })
  tab = open_ranch([])
  bad = each(
    good.replace("herd", "hurd"),
    good.replace(`"weeks":8`, `"weeks":0`),
    good.replace(`"id":2,"week"`, `"id":1,"week"`),
    good.replace(`"id":2,"name"`, `"id":1,"name"`),
  )
  open_file(tab, bad)
  expect tab.has_text(css("dialog .alert"), "nothing has changed")
  expect saved_in(tab).moves.is_empty()
}

test "going back to the sample can be undone" {
  tab = open_ranch(cow_sales)
  choose(tab, "Go back to the sample ranch")
  tab.click("Replace it")
  expect tab.value("Ranch name") == "Dry Fork Ranch" and tab.count(css("#sample-note")) == 1
  tab.click("Undo")
  expect saved_in(tab).moves == cow_sales and tab.count(css("#sample-note")) == 0
}

test "the page says so if it can't read what was saved" {
  tab = open_tab("/")
  tab.store(:local, store.storage_key, "not a ranch")
  tab.reload()
  expect tab.has_text(css(".alert"), "couldn't be read")
}

test "her own ranch isn't replaced until she says so" {
  set_time_limit(120s)
  tab = open_ranch(cow_sales)
  if each(false, true) {
    open_file(tab, json.encode(store.first_visit))
  } else {
    choose(tab, "Go back to the sample ranch")
  }

  hers = Saved { ranch: small_ranch(), moves: cow_sales }
  expect saved_in(tab) == hers
  (answer, kept) = each(("Keep mine", hers), ("Replace it", store.first_visit))
  tab.click(answer)
  tab.reload()
  expect saved_in(tab) == kept
}

test "the sample is her own once she has changed its ranch or its plan" {
  tab = open_tab("/")
  enter(tab, each("Cows: head", "Week to wean early"), "2")
  hers = saved_in(tab)
  choose(tab, "Go back to the sample ranch")
  expect tab.is_visible("Replace your ranch with Dry Fork Ranch?") and saved_in(tab) == hers
}

test "the sample that she went back to is still just the sample, here and in a file" {
  tab = open_ranch([])
  choose(tab, "Go back to the sample ranch")
  tab.click("Replace it")
  choose(tab, "Go back to the sample ranch")
  expect tab.is_visible("Dry Fork Ranch is already open.")
  choose(tab, "Save to a file")
  expect tab.downloads()[0].text() == json.encode(store.first_visit)
}
