// Choosing who drinks next, by a key or a name. paint/guests.tests and touch.tests try the
// pictures.
import test_tabs { becomes_true, css, wait }
import ./feast_helpers {
  best, fill_a_cup, fill_to, guests, hurry_through, open_feast, order, waiting,
}
import ./helpers { is_cook_at_work, ledger, open_page }

with test_tabs

test "the keys 1 to 5 and the names in the list choose a guest, once they've been called" {
  set_time_limit(120s)
  tab = open_page()
  tab.press("5")
  tab.click("Call the guests")
  expect waiting(tab) == "Farmer"
  before = ledger(tab)
  for (key, name) in [
    ("5", "king"), ("2", "weaver"), ("4", "priest"), ("3", "scribe"), ("1", "farmer"),
  ] {
    tab.press(key)
    expect order(tab)[0] == "The {name} wants 1,200 units, head {key}.0 cm"
  }

  for name in ["Scribe", "King", "Weaver", "Farmer"] {
    tab.click(name)
    expect waiting(tab) == name
  }

  tab.press_in("Priest", "space")
  wait(1s)
  expect waiting(tab) == "Priest" and ledger(tab) == before and tab.is_disabled("Put down")
}

test "the king can have the head that Show me raised, and keeps his place in the list" {
  set_time_limit(300s)
  tab = open_page()
  tab.click("Show me")
  expect becomes_true(70s, () => not is_cook_at_work(tab))
  tab.click("Call the guests")
  tab.press("5")
  fill_a_cup(tab)
  tab.click("Serve")
  [name, _, head, remark] = tab.texts(css(".guests li:last-child > *")) else panic("he has no cup")
  expect name == "King"
    and remark == "Pleased"
    and (head.replace(" cm", "").to_float() else 0.0) > 8.0
  expect waiting(tab) == "Farmer"
}

test "a change of mind leaves the cup filling, and then the rest come in their usual order" {
  set_time_limit(120s)
  tab = open_feast()
  tab.press("2")
  fill_to(tab, 600)
  tab.press("3")
  while ledger(tab).cup < 1200 {
    before = ledger(tab).cup
    wait(250ms)
    expect ledger(tab).cup > before + 80 and tab.attribute("Fill the cup", "aria-pressed") == "true"
  }

  tab.press("f")
  wait(1s)
  tab.click("Serve")
  expect guests(tab)[2].ends_with("Too flat") and tab.count(css(".guests li b")) == 1

  // The scribe has had his, and can't be chosen again.
  tab.press("3")
  expect tab.is_disabled("Scribe")
  for (name, place) in [("Farmer", 0), ("Weaver", 1), ("Priest", 3)] {
    expect waiting(tab) == name
    fill_a_cup(tab)
    tab.click("Serve")
    expect guests(tab)[place].ends_with("Too flat")
  }

  expect waiting(tab) == "King"
}

test "choosing leaves the cook and Pour at their work" {
  set_time_limit(120s)
  button = each("Show me", "Pour")
  tab = open_feast()
  tab.click(button)
  wait(1s)
  tab.press("5")
  tab.click("Priest")
  wait(500ms)
  expect waiting(tab) == "Priest" and tab.is_visible("Stop")
  expect is_cook_at_work(tab) == (button == "Show me")
}

test "a feast from the king to the farmer pleases all five" {
  set_time_limit(300s)
  tab = open_feast()
  tab.type("Height", "120")
  for (name, pours) in [("King", 2), ("Priest", 1), ("Scribe", 1), ("Weaver", 1), ("Farmer", 1)] {
    expect best(tab).is_empty()
    tab.click(name)
    for _ in 0..pours {
      tab.click("Pour")
      expect becomes_true(15s, () => tab.is_visible("Pour"))
    }

    fill_a_cup(tab)
    tab.click("Serve")
  }

  expect order(tab)[0].starts_with("5 of 5 pleased, in 1:")
    and best(tab) == ["Best {order(tab)[0]}"]
}

test "if the priest gets all there is, the other four go without, and a new feast forgets him" {
  set_time_limit(120s)
  tab = open_feast()
  tab.press("4")
  tab.press("f")
  wait(28s)
  tab.click("Serve")
  expect tab.texts(css(".guests li b"))
    == ["Went without", "Went without", "Went without", "Too flat", "Went without"]
  tab.press("5")
  expect order(tab)[0] == "0 of 5 pleased, in 0:28" and tab.count(css(".guests :enabled")) == 0

  tab.click("Start over")
  tab.click("Call the guests")
  expect waiting(tab) == "Farmer"
}

test "About says how to choose, and so does the bar until the feast ends, with no jump of the stage" {
  set_time_limit(120s)
  note = "To choose a guest, tap one or press 1–5."
  tab = open_page()
  tab.click("About")
  for words in ["click or tap a guest's picture or their name", "Choose the king"] {
    expect tab.has_text(css("dialog"), words)
  }

  tab.click("Back to the jars")
  expect not tab.is_visible(note)
  tab.click("Call the guests")
  expect tab.is_visible(note)
  stage = tab.bounding_box(css(".stage"))
  hurry_through(tab, 0s)
  expect not tab.is_visible(note) and tab.bounding_box(css(".stage")) == stage
}
