import test_tabs { css, open_tab, wait }
import ./driving {
  drive, follow, fueled_link, listed, open_link, open_saved, small_link, stars_shown,
}
import ./fixtures { saved_members, small }

with test_tabs

test "tabs that open links at once each add theirs" {
  (first, second) = (open_tab(small_link), open_tab(fueled_link))
  wait(1s)
  expect listed(first).sorted() == ["A homemade route: Par 4", "A homemade route: Par 5"]
  expect listed(second) == listed(first)
}

test "a list that can't be read costs no scores, and starts again" {
  set_time_limit(120s)
  tab = open_link(small_link)
  drive(tab, "NWEWS")
  tab.store(:local, "made-routes", each("not JSON", `{"entries": [7]}`))
  follow(tab, fueled_link)
  expect listed(tab) == ["A homemade route: Par 4"]
  follow(tab, small_link)
  expect stars_shown(tab) == 3
}

test "a saved list loses only its damaged entries, and a par in it is never played by" {
  entries = [
    `{"sent": {` + saved_members(Link { ..small, map: "gggo-gsr-dggg" }) + `}, "par": 5}`,
    `{"sent": {"title": "Salt", ` + saved_members(small) + `}, "par": 9}`,
    `{"sent": {"title": "Again", ` + saved_members(small) + `}, "par": 5}`,
    `{"sent": {` + saved_members(Link { ..small, map: "gggg" }) + `}, "par": 5}`,
  ]

  tab = open_saved("/?route=1", shelf: `{"entries": [` + entries.join(", ") + "]}")
  expect listed(tab) == ["Salt: Par 9"]
  tab.click("Routes")
  tab.click(css(".yours a"))
  wait(1s)
  expect tab.texts(css(".tally span")) == ["Par 5"] and listed(tab) == ["Salt: Par 5"]
}

test "an entry that can't be read costs the list no other route" {
  set_time_limit(120s)
  sent = `{"title": "Salt", ` + saved_members(small) + "}"
  bad = each("7", `{"par": 5}`, `{"par": 5, "par": 5}`, `{"sent": ` + sent + `, "par": "five"}`)
  saved = `{"entries": [` + bad + `, {"sent": ` + sent + `, "par": 5}]}`
  tab = open_saved(fueled_link, shelf: saved)
  wait(1s)
  expect listed(tab) == ["A homemade route: Par 4", "Salt: Par 5"]
  expect tab.stored(:local, "made-routes.replaced") == saved
}
