import test_tabs { BrowserTab, css, open_tab, wait }
import ./feast_helpers { fill_to, guests, open_feast, order, waiting }
import ./helpers { camera_for, hint, is_chocolate, is_cook_at_work, ledger }

with test_tabs

test "until the guests are called there's no cup, their keys do nothing, and Pour is as it was" {
  set_time_limit(120s)
  tab = open_tab("/")
  tab.set_frame_rate(12)
  tab.type("Height", "90")
  tab.click("Pour")
  wait(5s)
  for key in ["f", "s"] { tab.press(key) }
  wait(8s)
  expect tab.texts(css(".pours li > *")) == ["1", "from 90 cm", "+651 froth", "3 spilled"]
  expect tab.count(css(".ledger dd")) == 5 and order(tab).is_empty()

  tab.click("Show me")
  for key in ["f", "s", "1", "2", "3", "4", "5"] { tab.press(key) }
  expect is_cook_at_work(tab) and tab.is_focused("Show me")
}

test "F fills the cup and leaves Height alone, and the farmer finds it too flat" {
  set_time_limit(120s)
  tab = open_feast()
  expect order(tab)
    == ["The farmer wants 1,200 units, head 1.0 cm", "The cup has 0 units, head 0.0 cm"]
  expect tab.texts(css(".ledger dl div"))[5..] == ["In the cup 0", "Served 0"]
  expect tab.is_disabled("Serve")

  tab.type("Height", "90")
  fill_to(tab, 1200)
  expect tab.attribute("Fill the cup", "aria-pressed") == "true" and tab.is_visible("Pour")
  tab.press("f")
  wait(3s)
  expect ledger(tab).spilled < 30 and tab.is_visible("90 cm") and tab.value("Height") == "90"
  expect tab.is_disabled("Put down") and is_chocolate(tab, camera_for(tab), -15.0, 4.0)

  // About 1,130 units land in liquid at 168 cm/s, and 1,130 × 28 / 1,800 is 18, less what drains.
  units = ledger(tab).cup
  expect order(tab)[1] == "The cup has {units.with_commas()} units, head 0.1 cm"
  tab.click("Serve")
  expect guests(tab)[..2] == ["Farmer {units.with_commas()} 0.1 cm Too flat", "Weaver wants 2.0 cm"]
  expect ledger(tab).served == units and ledger(tab).cup == 0
  expect order(tab)[0] == "The weaver wants 1,200 units, head 2.0 cm"
}

test "holding S, or Enter on Serve, serves once, and the next cup catches the stream" {
  set_time_limit(120s)
  key = each("s", "enter")
  tab = open_feast()
  fill_to(tab, 600)
  tab.focus("Serve")
  tab.key_down(key)
  for _ in 0..20 {
    wait(100ms)
    tab.key_repeat(key)
    now = ledger(tab)
    expect now.red + now.blue + now.froth + now.falling + now.spilled + now.cup + now.served == 8000
  }

  expect tab.texts(css(".guests li b")) == ["Too little"]
  expect ledger(tab).cup > 700 and ledger(tab).spilled < 30
}

fn press_serve(tab: BrowserTab, how: Str) {
  match how {
    "click" => tab.click("Serve")
    "tap" => tab.tap("Serve")
    "enter" => tab.press_in("Serve", "enter")
    else => tab.press(how)
  }
}

test "two quick presses of Serve serve only the farmer, and the cup goes on filling" {
  set_time_limit(300s)
  (first, second) =
    each(("click", "click"), ("s", "s"), ("click", "s"), ("tap", "tap"), ("enter", "enter"))
  tab = open_feast()
  fill_to(tab, 1200)
  press_serve(tab, first)
  wait(120ms)
  press_serve(tab, second)
  expect tab.texts(css(".guests li b")) == ["Too flat"] and waiting(tab) == "Weaver"
  before = ledger(tab).cup
  wait(500ms)
  expect before > 0 and ledger(tab).cup > before + 150
}

test "a press of S that does nothing doesn't put off the next" {
  set_time_limit(120s)
  tab = open_feast()
  fill_to(tab, 1200)
  for name in ["Weaver", "Weaver", "Scribe"] {
    tab.press("s")
    expect waiting(tab) == name
    wait(700ms)
  }
}

test "the second after a cup is one by the clock, however slowly the frames come" {
  set_time_limit(120s)
  tab = open_feast()
  fill_to(tab, 100)
  tab.set_frame_rate(each(4, 12))
  tab.press("s")
  for (time, name) in [(990ms, "Weaver"), (10ms, "Scribe")] {
    wait(time)
    tab.press("s")
    expect waiting(tab) == name
  }
}

test "holding F counts once, and F takes over from the cook" {
  tab = open_feast()
  tab.click("Show me")
  wait(500ms)
  tab.key_down("f")
  tab.key_repeat("f")
  expect tab.attribute("Fill the cup", "aria-pressed") == "true"
  expect not is_cook_at_work(tab)
}

test "a cup that's left to overflow is the only one, and Start over allows another feast" {
  set_time_limit(120s)
  tab = open_feast()
  tab.press("f")
  wait(28s)
  now = ledger(tab)
  expect now.red == 0 and 2300 < now.cup < 2600 and now.cup + now.spilled + now.falling == 8000
  expect tab.texts(css(".pours small")) == ["{now.spilled.with_commas()} spilled"]
  expect tab.texts(css(".pours .count")) == ["1"] and tab.is_disabled("Put down")

  wait(500ms)
  tab.click("Serve")
  expect guests(tab)[1..]
    == ["Weaver", "Scribe", "Priest", "King"].map(name => "{name} Went without")
  expect order(tab)[0] == "0 of 5 pleased, in 0:28"
  expect tab.is_disabled("Serve") and tab.is_disabled("Fill the cup")
  expect not tab.is_visible("Call the guests")
  expect hint(tab) == "The feast is over. Start over to call the guests again."

  tab.click("Start over")
  expect tab.count(css(".ledger dd")) == 5 and guests(tab).is_empty()
  tab.click("Call the guests")
  expect tab.is_enabled("Fill the cup")
}

test "after the feast the cup can be filled by hand, but it can't be served" {
  set_time_limit(120s)
  tab = open_feast()
  tab.press("f")
  wait(1500ms)
  for _ in 0..5 {
    wait(1100ms)
    tab.press("s")
  }

  (lines, result) = (guests(tab), order(tab)[0])
  expect result.starts_with("0 of 5 pleased")
  wait(3s)
  for _ in 0..2 { tab.press("up") }
  wait(2s)
  while ledger(tab).cup < 600 {
    tab.press("t")
    wait(333ms)
  }

  tab.press("escape")
  wait(3s)
  expect ledger(tab).cup > 600 and ledger(tab).spilled == 0 and tab.is_disabled("Serve")
  expect guests(tab) == lines and order(tab)[0] == result
}
