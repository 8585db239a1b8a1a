import test_tabs { css, wait }
import ./helpers { hint, jars, ledger, open_page, press_often }
import ./rules/glaze { Glaze }

with test_tabs

test "a jar can be lifted, aimed and emptied by the keys alone" {
  set_time_limit(120s)
  tab = open_page()

  // It starts 20.6 cm up, and 15 left of the middle.
  press_often(tab, "up", 8)
  press_often(tab, "right", 6)
  expect tab.is_visible("61 cm")
  expect hint(tab) == "Now pull the jade bead sideways and up to tip the jar."
  press_often(tab, "t", 65)
  wait(1s)
  expect ledger(tab).red == 0 and ledger(tab).spilled < 30

  tab.press("escape")
  expect tab.is_disabled("Put down")
}

test "lowering a jar to the floor puts it down" {
  tab = open_page()
  press_often(tab, "up", 2)
  expect tab.is_enabled("Put down")
  press_often(tab, "down", 3)
  expect tab.is_disabled("Put down")
}

test "Space pours and stops, and holding it counts once" {
  tab = open_page()
  tab.key_down("space")
  tab.key_repeat("space")
  tab.key_up("space")
  expect tab.is_visible("Stop")
  tab.press("space")
  expect tab.is_visible("Pour")
}

test "a button with the focus keeps Space, until another key takes the jar" {
  tab = open_page()
  tab.press_in("Pour", "space")
  expect tab.is_visible("Stop")
  tab.press_in("Start over", "space")
  expect tab.is_visible("Pour")

  tab.press("up")
  tab.press("space")
  expect tab.is_visible("Stop")
}

test "About lists the keys, and they don't reach the jars from there" {
  tab = open_page()
  tab.click("About")
  expect tab.has_text(css("dialog"), "Tip it further")
  tab.press("up")
  tab.click("Back to the jars")
  expect tab.count(css("dialog")) == 0 and tab.is_disabled("Put down")
}

test "Space pours after Put down has been clicked" {
  tab = open_page()
  tab.type("Height", "80")
  tab.click("Put down")
  tab.press("space")
  expect tab.is_visible("Stop")
}

test "after any button is pressed, it either has the focus or leaves Space to pour" {
  button = each("Pour", "Show me", "Put down", "Start over", "Sound", "About")
  tab = open_page()
  tab.type("Height", "80")
  if each(true, false) { tab.click(button) } else { tab.press_in(button, "space") }
  if button == "About" { tab.click("Back to the jars") }
  if tab.count(css("button:focus:enabled")) == 1 { return }

  tab.press("space")
  expect tab.is_visible("Stop")
}

test "a little that's been poured can be poured back by the keys alone" {
  set_time_limit(120s)
  tab = open_page()
  tab.press("space")
  wait(4s)
  tab.press("escape")
  wait(3s)
  expect 0 < ledger(tab).blue < ledger(tab).red

  tab.press("right")
  tab.press("space")
  wait(8s)
  expect ledger(tab).blue == 0 and ledger(tab).red > 7800
}

test "each jar, full or empty, is taken by one of the keys that About lists" {
  set_time_limit(120s)
  tab = open_page()
  var descriptions = List<Text>()
  for command in commands {
    tab.press(command.keys)
    descriptions.push(tab.name_of(jars()))
    tab.press("escape")
  }

  for glaze in Glaze.all {
    expect descriptions.any(words => words.starts_with("The {glaze.name} jar is in the air"))
  }
}
