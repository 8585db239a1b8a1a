import test_tabs { BrowserTab, becomes_true, css, open_tab, wait }
import ./helpers { camera_for, fill_to, hint, is_chocolate, ledger, open_feast, open_page }

with test_tabs

fn order(tab: BrowserTab) -> List<Text> { tab.texts(css(".order p")) }

fn guests(tab: BrowserTab) -> List<Text> { tab.texts(css(".guests li")) }

test "until the guests are called there's no cup, their keys do nothing, and Pour is as it was" {
  set_time_limit(120s)
  tab = open_tab("/")
  tab.set_frame_rate(12)
  tab.type("Height", "90")
  tab.click("Pour")
  wait(5s)
  for key in ["f", "s"] { tab.press(key) }
  wait(8s)
  expect tab.texts(css(".pours li > *")) == ["1", "from 90 cm", "+651 froth", "3 spilled"]
  expect tab.count(css(".ledger dd")) == 5 and order(tab).is_empty()

  tab.click("Show me")
  for key in ["f", "s", "1", "2", "3", "4", "5"] { tab.press(key) }
  expect tab.attribute("Show me", "aria-pressed") == "true" and tab.is_focused("Show me")
}

test "F fills the cup and leaves Height alone, and the farmer finds it too flat" {
  set_time_limit(120s)
  tab = open_feast()
  expect order(tab)
    == ["The farmer wants 1,200 units, head 1.0 cm", "The cup has 0 units, head 0.0 cm"]
  expect tab.texts(css(".ledger dl div"))[5..] == ["In the cup 0", "Served 0"]
  expect tab.is_disabled("Serve")

  tab.type("Height", "90")
  fill_to(tab, 1200)
  expect tab.attribute("Fill the cup", "aria-pressed") == "true" and tab.is_visible("Pour")
  tab.press("f")
  wait(3s)
  expect ledger(tab).spilled < 30 and tab.is_visible("90 cm") and tab.value("Height") == "90"
  expect tab.is_disabled("Put down") and is_chocolate(tab, camera_for(tab), -15.0, 4.0)

  // About 1,130 units land in liquid at 168 cm/s, and 1,130 × 28 / 1,800 is 18, less what drains.
  units = ledger(tab).cup
  expect order(tab)[1] == "The cup has {units.with_commas()} units, head 0.1 cm"
  tab.click("Serve")
  expect guests(tab)[..2] == ["Farmer {units.with_commas()} 0.1 cm Too flat", "Weaver wants 2.0 cm"]
  expect ledger(tab).served == units and ledger(tab).cup == 0
  expect order(tab)[0] == "The weaver wants 1,200 units, head 2.0 cm"
}

test "holding S, or Enter on Serve, serves once, and the next cup catches the stream" {
  set_time_limit(120s)
  key = each("s", "enter")
  tab = open_feast()
  fill_to(tab, 600)
  tab.focus("Serve")
  tab.key_down(key)
  for _ in 0..20 {
    wait(100ms)
    tab.key_repeat(key)
    now = ledger(tab)
    expect now.red + now.blue + now.froth + now.falling + now.spilled + now.cup + now.served == 8000
  }

  expect tab.texts(css(".guests li b")) == ["Too little"]
  expect ledger(tab).cup > 700 and ledger(tab).spilled < 30
}

fn press_serve(tab: BrowserTab, how: Str) {
  match how {
    "click" => tab.click("Serve")
    "tap" => tab.tap("Serve")
    "enter" => tab.press_in("Serve", "enter")
    else => tab.press(how)
  }
}

test "two quick presses of Serve serve only the farmer, and the cup goes on filling" {
  set_time_limit(300s)
  (first, second) =
    each(("click", "click"), ("s", "s"), ("click", "s"), ("tap", "tap"), ("enter", "enter"))
  tab = open_feast()
  fill_to(tab, 1200)
  press_serve(tab, first)
  wait(120ms)
  press_serve(tab, second)
  expect tab.texts(css(".guests li b")) == ["Too flat"] and waiting(tab) == "Weaver"
  before = ledger(tab).cup
  wait(500ms)
  expect before > 0 and ledger(tab).cup > before + 150
}

test "a press of S that does nothing doesn't put off the next" {
  set_time_limit(120s)
  tab = open_feast()
  fill_to(tab, 1200)
  for name in ["Weaver", "Weaver", "Scribe"] {
    tab.press("s")
    expect waiting(tab) == name
    wait(700ms)
  }
}

test "the second after a cup is one by the clock, however slowly the frames come" {
  set_time_limit(120s)
  tab = open_feast()
  fill_to(tab, 100)
  tab.set_frame_rate(each(4, 12))
  tab.press("s")
  for (time, name) in [(990ms, "Weaver"), (10ms, "Scribe")] {
    wait(time)
    tab.press("s")
    expect waiting(tab) == name
  }
}

test "holding F counts once, and F takes over from the cook" {
  tab = open_feast()
  tab.click("Show me")
  wait(500ms)
  tab.key_down("f")
  tab.key_repeat("f")
  expect tab.attribute("Fill the cup", "aria-pressed") == "true"
  expect tab.attribute("Show me", "aria-pressed") == "false"
}

test "a cup that's left to overflow is the only one, and Start over allows another feast" {
  set_time_limit(120s)
  tab = open_feast()
  tab.press("f")
  wait(28s)
  now = ledger(tab)
  expect now.red == 0 and 2300 < now.cup < 2600 and now.cup + now.spilled + now.falling == 8000
  expect tab.texts(css(".pours small")) == ["{now.spilled.with_commas()} spilled"]
  expect tab.texts(css(".pours .count")) == ["1"] and tab.is_disabled("Put down")

  wait(500ms)
  tab.click("Serve")
  expect guests(tab)[1..]
    == ["Weaver", "Scribe", "Priest", "King"].map(name => "{name} Went without")
  expect order(tab)[0] == "0 of 5 pleased, in 0:28"
  expect tab.is_disabled("Serve") and tab.is_disabled("Fill the cup")
  expect not tab.is_visible("Call the guests")
  expect hint(tab) == "The feast is over. Start over to call the guests again."

  tab.click("Start over")
  expect tab.count(css(".ledger dd")) == 5 and guests(tab).is_empty()
  tab.click("Call the guests")
  expect tab.is_enabled("Fill the cup")
}

test "after the feast the cup can be filled by hand, but it can't be served" {
  set_time_limit(120s)
  tab = open_feast()
  tab.press("f")
  wait(1500ms)
  for _ in 0..5 {
    wait(1100ms)
    tab.press("s")
  }

  (lines, result) = (guests(tab), order(tab)[0])
  expect result.starts_with("0 of 5 pleased")
  wait(3s)
  for _ in 0..2 { tab.press("up") }
  wait(2s)
  while ledger(tab).cup < 600 {
    tab.press("t")
    wait(333ms)
  }

  tab.press("escape")
  wait(3s)
  expect ledger(tab).cup > 600 and ledger(tab).spilled == 0 and tab.is_disabled("Serve")
  expect guests(tab) == lines and order(tab)[0] == result
}

fn best(tab: BrowserTab) -> List<Text> { tab.texts(css("#best-feast")) }

// Gives each guest a sip, which ends the feast 6.5 seconds after `delay`.
fn hurry_through(tab: BrowserTab, delay: Duration) {
  tab.click("Start over")
  tab.click("Call the guests")
  wait(delay)
  tab.press("f")
  wait(1500ms)
  for _ in 0..5 {
    wait(1s)
    tab.press("s")
  }
}

test "the best feast is the quickest of equals, and outlasts an unfinished one and a reload" {
  set_time_limit(120s)
  tab = open_page()
  expect best(tab).is_empty()
  for (delay, time, best_time) in [(1s, 7, 7), (2s, 8, 7), (0s, 6, 6)] {
    hurry_through(tab, delay)
    expect order(tab)[0] == "0 of 5 pleased, in 0:0{time}"
    expect best(tab) == ["Best 0 of 5 pleased, in 0:0{best_time}"]
  }

  // The last of the stream stays in the cup, and the jar goes home.
  wait(2s)
  expect ledger(tab).cup > 0 and tab.is_disabled("Serve") and tab.is_disabled("Put down")
  expect tab.is_disabled("Fill the cup")

  tab.click("Start over")
  tab.click("Call the guests")
  tab.click("Start over")
  tab.reload()
  expect best(tab) == ["Best 0 of 5 pleased, in 0:06"]
  expect ledger(tab).red == 8000 and order(tab).is_empty()
}

test "a better feast from another tab isn't replaced by a worse one here" {
  set_time_limit(120s)
  tab = open_page()
  tab.store(:local, "best feast", `{"feast": {"pleased": 4, "seconds": 179}}`)
  hurry_through(tab, 0s)
  tab.reload()
  expect best(tab) == ["Best 4 of 5 pleased, in 2:59"]
}

test "a saved feast that makes no sense is ignored, and a full store doesn't stop the page" {
  set_time_limit(120s)
  tab = open_page()
  tab.store(:local, "best feast", `{"feast": {"pleased": 9, "seconds": -1}}`)
  tab.reload()
  expect best(tab).is_empty()
  tab.set_storage_full(each(false, true))
  hurry_through(tab, 0s)
  expect best(tab) == ["Best 0 of 5 pleased, in 0:06"]
}

test "a feast that's ended by a spill counts too" {
  set_time_limit(120s)
  tab = open_feast()
  for _ in 0..4 { tab.press("up") }
  for _ in 0..14 { tab.press("left") }
  wait(2s)
  for _ in 0..65 { tab.press("t") }
  wait(3s)
  expect tab.texts(css(".guests li b")) == List.filled(5, "Went without")
  expect best(tab) == ["Best {order(tab)[0]}"]
}

// Who the bar says is waiting, which has to be who's marked in the list.
fn waiting(tab: BrowserTab) -> Text {
  marked = tab.texts(css(".guests [aria-pressed=true]")).join(" and ")
  expect order(tab)[0].starts_with("The {marked.lower_ascii()} wants")
  marked
}

fn fill_a_cup(tab: BrowserTab) {
  fill_to(tab, 1200)
  tab.press("f")
  wait(1s)
}

test "the keys 1 to 5 and the names in the list choose a guest, once they've been called" {
  set_time_limit(120s)
  tab = open_page()
  tab.press("5")
  tab.click("Call the guests")
  expect waiting(tab) == "Farmer"
  before = ledger(tab)
  for (key, name) in [
    ("5", "king"), ("2", "weaver"), ("4", "priest"), ("3", "scribe"), ("1", "farmer"),
  ] {
    tab.press(key)
    expect order(tab)[0] == "The {name} wants 1,200 units, head {key}.0 cm"
  }

  for name in ["Scribe", "King", "Weaver", "Farmer"] {
    tab.click(name)
    expect waiting(tab) == name
  }

  tab.press_in("Priest", "space")
  wait(1s)
  expect waiting(tab) == "Priest" and ledger(tab) == before and tab.is_disabled("Put down")
}

test "the king can have the head that Show me raised, and keeps his place in the list" {
  set_time_limit(300s)
  tab = open_page()
  tab.click("Show me")
  expect becomes_true(70s, () => tab.attribute("Show me", "aria-pressed") == "false")
  tab.click("Call the guests")
  tab.press("5")
  fill_a_cup(tab)
  tab.click("Serve")
  [name, _, head, remark] = tab.texts(css(".guests li:last-child > *")) else panic("he has no cup")
  expect name == "King"
    and remark == "Pleased"
    and (head.replace(" cm", "").to_float() else 0.0) > 8.0
  expect waiting(tab) == "Farmer"
}

const fill_hint = "That should be froth enough. Press Fill the cup, before it drains."

test "after Show me the hint says to fill the king's cup, and again when that's part full" {
  set_time_limit(300s)
  tab = open_page()
  tab.click("Show me")
  expect becomes_true(70s, () => tab.attribute("Show me", "aria-pressed") == "false")
  tab.click("Call the guests")
  tab.press("5")
  expect hint(tab) == fill_hint

  fill_to(tab, 900)
  tab.press("f")
  wait(3s)
  head = tab.texts(css("#cup b"))[1].replace(" cm", "").to_float() else panic("it has no head")
  expect head > 5.0 and hint(tab) == fill_hint
}

test "for the king, the hint asks for more froth after one pour from the top, and not after three" {
  set_time_limit(300s)
  tab = open_feast()
  tab.press("5")
  tab.type("Height", "120")
  for pours in 1..=3 {
    tab.click("Pour")
    expect becomes_true(15s, () => tab.is_visible("Pour"))
    if pours == 1 { expect hint(tab).starts_with("This guest wants more froth.") }
  }

  wait(5s)
  expect hint(tab) == fill_hint
  fill_a_cup(tab)
  tab.click("Serve")
  expect guests(tab)[4].ends_with("Pleased")
}

test "the hint goes by whoever is chosen, and only the last choice is served" {
  set_time_limit(120s)
  tab = open_feast()
  tab.type("Height", "120")
  tab.click("Pour")
  expect becomes_true(15s, () => tab.is_visible("Pour"))
  fill_a_cup(tab)
  expect order(tab)[1].ends_with("head 2.3 cm")
  expect hint(tab) == "That's just what this guest wants. Press Serve, while it stands!"
  tab.press("4")
  expect hint(tab) == "The cup has enough, but its head is short. Add froth, or Serve it as it is."
  tab.press("1")
  tab.click("Serve")
  expect guests(tab)[0].ends_with("Pleased") and guests(tab)[3] == "Priest wants 4.0 cm"
}

test "a change of mind leaves the cup filling, and then the rest come in their usual order" {
  set_time_limit(120s)
  tab = open_feast()
  tab.press("2")
  fill_to(tab, 600)
  tab.press("3")
  while ledger(tab).cup < 1200 {
    before = ledger(tab).cup
    wait(250ms)
    expect ledger(tab).cup > before + 80 and tab.attribute("Fill the cup", "aria-pressed") == "true"
  }

  tab.press("f")
  wait(1s)
  tab.click("Serve")
  expect guests(tab)[2].ends_with("Too flat") and tab.count(css(".guests li b")) == 1

  // The scribe has had his, and can't be chosen again.
  tab.press("3")
  expect tab.is_disabled("Scribe")
  for (name, place) in [("Farmer", 0), ("Weaver", 1), ("Priest", 3)] {
    expect waiting(tab) == name
    fill_a_cup(tab)
    tab.click("Serve")
    expect guests(tab)[place].ends_with("Too flat")
  }

  expect waiting(tab) == "King"
}

test "choosing leaves the cook and Pour at their work" {
  set_time_limit(120s)
  button = each("Show me", "Pour")
  tab = open_feast()
  tab.click(button)
  wait(1s)
  tab.press("5")
  tab.click("Priest")
  wait(500ms)
  expect waiting(tab) == "Priest" and tab.is_visible("Stop")
  expect tab.attribute("Show me", "aria-pressed") == "{button == "Show me"}"
}

test "a feast from the king to the farmer pleases all five" {
  set_time_limit(300s)
  tab = open_feast()
  tab.type("Height", "120")
  for (name, pours) in [("King", 2), ("Priest", 1), ("Scribe", 1), ("Weaver", 1), ("Farmer", 1)] {
    expect best(tab).is_empty()
    tab.click(name)
    for _ in 0..pours {
      tab.click("Pour")
      expect becomes_true(15s, () => tab.is_visible("Pour"))
    }

    fill_a_cup(tab)
    tab.click("Serve")
  }

  expect order(tab)[0].starts_with("5 of 5 pleased, in 1:")
    and best(tab) == ["Best {order(tab)[0]}"]
}

test "a feast that ends with the farmer counts as the best" {
  set_time_limit(120s)
  tab = open_feast()
  tab.press("f")
  wait(1500ms)
  for key in ["5", "4", "3", "2", "1"] {
    expect best(tab).is_empty()
    wait(1s)
    tab.press(key)
    tab.press("s")
  }

  expect order(tab)[0] == "0 of 5 pleased, in 0:06" and best(tab) == ["Best {order(tab)[0]}"]
}

test "if the priest gets all there is, the other four go without, and a new feast forgets him" {
  set_time_limit(120s)
  tab = open_feast()
  tab.press("4")
  tab.press("f")
  wait(28s)
  tab.click("Serve")
  expect tab.texts(css(".guests li b"))
    == ["Went without", "Went without", "Went without", "Too flat", "Went without"]
  tab.press("5")
  expect order(tab)[0] == "0 of 5 pleased, in 0:28" and tab.count(css(".guests :enabled")) == 0

  tab.click("Start over")
  tab.click("Call the guests")
  expect waiting(tab) == "Farmer"
}

test "About says how to choose, and so does the bar until the feast ends, with no jump of the stage" {
  set_time_limit(120s)
  note = "To choose a guest, tap one or press 1–5."
  tab = open_page()
  tab.click("About")
  for words in ["click or tap a guest's picture or their name", "Choose the king"] {
    expect tab.has_text(css("dialog"), words)
  }

  tab.click("Back to the jars")
  expect not tab.is_visible(note)
  tab.click("Call the guests")
  expect tab.is_visible(note)
  stage = tab.bounding_box(css(".stage"))
  hurry_through(tab, 0s)
  expect not tab.is_visible(note) and tab.bounding_box(css(".stage")) == stage
}
