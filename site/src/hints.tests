// The hints that the page shows. rules/hint.tests tries their rules more widely.
import test_tabs { becomes_true, css, wait }
import ./feast_helpers { fill_a_cup, guests, open_feast, order }
import ./helpers { hint, is_cook_at_work, ledger, lift, open_page, tip }
import ./rules/space { xy }

with test_tabs

test "following the hints gets the chocolate across" {
  set_time_limit(120s)
  tab = open_page()
  expect hint(tab) == "Drag the full jar up into the air, or just press Pour."
  lift(tab, :red, xy(-30.0, 70.0))
  expect hint(tab) == "Move the jar until the dotted line falls into the other one."

  tab.click("Put down")
  wait(3s)
  mouth = xy(-3.0, 70.0)
  lift(tab, :red, mouth)
  expect hint(tab) == "Now pull the jade bead sideways and up to tip the jar."
  tip(tab, mouth, 1.9)
  wait(2s)
  expect hint(tab) == "This jar is empty, so take the other one."
  expect ledger(tab).red == 0 and ledger(tab).spilled < 40

  tab.click("Put down")
  expect hint(tab) == "Pour it back from higher still, before the head drains."
}

test "after one step up there's no dotted line yet, so the hint is still to lift the jar" {
  tab = open_page()
  tab.press("up")
  wait(1s)
  expect hint(tab) == "Drag the full jar up into the air, or just press Pour."
}

test "the hints ask for more height at 90 cm, and not at 120" {
  set_time_limit(120s)
  (height, pouring, finished) = each(
    (
      "90",
      "Raise the jar as it pours. The longer the fall, the more froth.",
      "Pour it back from higher still, before the head drains.",
    ),
    (
      "120",
      "That's as high as you can reach. Watch the head rise.",
      "Pour it back, before the head drains.",
    ),
  )

  tab = open_page()
  tab.type("Height", height)
  tab.click("Pour")
  wait(5s)
  expect hint(tab) == pouring
  wait(8s)
  expect hint(tab) == finished
}

const fill_hint = "That should be froth enough. Press Fill the cup, before it drains."

test "after Show me the hint says to fill the king's cup, and again when that's part full" {
  set_time_limit(300s)
  tab = open_page()
  tab.click("Show me")
  expect becomes_true(70s, () => not is_cook_at_work(tab))
  tab.click("Call the guests")
  tab.press("5")
  expect hint(tab) == fill_hint

  fill_a_cup(tab, units: 900)
  wait(2s)
  head = tab.texts(css("#cup b"))[1].replace(" cm", "").to_float() else panic("it has no head")
  expect head > 5.0 and hint(tab) == fill_hint
}

test "for the king, the hint asks for more froth after one pour from the top, and not after three" {
  set_time_limit(300s)
  tab = open_feast()
  tab.press("5")
  tab.type("Height", "120")
  for pours in 1..=3 {
    tab.click("Pour")
    expect becomes_true(15s, () => tab.is_visible("Pour"))
    if pours == 1 { expect hint(tab).starts_with("This guest wants more froth.") }
  }

  wait(5s)
  expect hint(tab) == fill_hint
  fill_a_cup(tab)
  tab.click("Serve")
  expect guests(tab)[4].ends_with("Pleased")
}

test "the hint goes by whoever is chosen, and only the last choice is served" {
  set_time_limit(120s)
  tab = open_feast()
  tab.type("Height", "120")
  tab.click("Pour")
  expect becomes_true(15s, () => tab.is_visible("Pour"))
  fill_a_cup(tab)
  expect order(tab)[1].ends_with("head 2.3 cm")
  expect hint(tab) == "That's just what this guest wants. Press Serve, while it stands!"
  tab.press("4")
  expect hint(tab) == "The cup has enough, but its head is short. Add froth, or Serve it as it is."
  tab.press("1")
  tab.click("Serve")
  expect guests(tab)[0].ends_with("Pleased") and guests(tab)[3] == "Priest wants 4.0 cm"
}
