// Which feast the page keeps as its best, and how that's saved.
import test_tabs { css, wait }
import ./feast_helpers { best, hurry_through, open_feast, order }
import ./helpers { ledger, open_page }

with test_tabs

test "the best feast is the quickest of equals, and outlasts an unfinished one and a reload" {
  set_time_limit(120s)
  tab = open_page()
  expect best(tab).is_empty()
  for (delay, time, best_time) in [(1s, 7, 7), (2s, 8, 7), (0s, 6, 6)] {
    hurry_through(tab, delay)
    expect order(tab)[0] == "0 of 5 pleased, in 0:0{time}"
    expect best(tab) == ["Best 0 of 5 pleased, in 0:0{best_time}"]
  }

  // The last of the stream stays in the cup, and the jar goes home.
  wait(2s)
  expect ledger(tab).cup > 0 and tab.is_disabled("Serve") and tab.is_disabled("Put down")
  expect tab.is_disabled("Fill the cup")

  tab.click("Start over")
  tab.click("Call the guests")
  tab.click("Start over")
  tab.reload()
  expect best(tab) == ["Best 0 of 5 pleased, in 0:06"]
  expect ledger(tab).red == 8000 and order(tab).is_empty()
}

test "a better feast from another tab isn't replaced by a worse one here" {
  set_time_limit(120s)
  tab = open_page()
  tab.store(:local, "best feast", `{"feast": {"pleased": 4, "seconds": 179}}`)
  hurry_through(tab, 0s)
  tab.reload()
  expect best(tab) == ["Best 4 of 5 pleased, in 2:59"]
}

test "a saved feast that makes no sense is ignored, and a full store doesn't stop the page" {
  set_time_limit(120s)
  tab = open_page()
  tab.store(:local, "best feast", `{"feast": {"pleased": 9, "seconds": -1}}`)
  tab.reload()
  expect best(tab).is_empty()
  tab.set_storage_full(each(false, true))
  hurry_through(tab, 0s)
  expect best(tab) == ["Best 0 of 5 pleased, in 0:06"]
}

test "a feast that's ended by a spill counts too" {
  set_time_limit(120s)
  tab = open_feast()
  for _ in 0..4 { tab.press("up") }
  for _ in 0..14 { tab.press("left") }
  wait(2s)
  for _ in 0..65 { tab.press("t") }
  wait(3s)
  expect tab.texts(css(".guests li b")) == List.filled(5, "Went without")
  expect best(tab) == ["Best {order(tab)[0]}"]
}

test "a feast that ends with the farmer counts as the best" {
  set_time_limit(120s)
  tab = open_feast()
  tab.press("f")
  wait(1500ms)
  for key in ["5", "4", "3", "2", "1"] {
    expect best(tab).is_empty()
    wait(1s)
    tab.press(key)
    tab.press("s")
  }

  expect order(tab)[0] == "0 of 5 pleased, in 0:06" and best(tab) == ["Best {order(tab)[0]}"]
}
