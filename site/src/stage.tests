import test_tabs { wait }
import ./helpers { camera_for, is_chocolate, is_cook_at_work, ledger, lift, open_page, point_at }

with test_tabs

test "Put down in the middle of a drag ends the drag" {
  tab = open_page()
  point_at(tab, camera_for(tab), xy(-15.0, 10.6))
  tab.pointer_down()
  point_at(tab, camera_for(tab), xy(-15.0, 40.0))
  wait(1s)
  tab.press("escape")
  point_at(tab, camera_for(tab), xy(-20.0, 45.0))
  wait(3s)
  tab.pointer_up()
  expect tab.is_disabled("Put down") and is_chocolate(tab, camera_for(tab), -15.0, 10.0)
}

test "taking a jar from the cook makes it yours" {
  tab = open_page()
  tab.click("Show me")
  lift(tab, :blue, xy(30.0, 50.0))
  expect not is_cook_at_work(tab)
  expect tab.is_visible("50 cm") and ledger(tab).red == 8000
}

test "a pour waits while the tab is hidden" {
  tab = open_page()
  tab.click("Pour")
  wait(4s)
  before = ledger(tab).red
  tab.hide()
  wait(1m)
  tab.show()
  wait(200ms)
  expect before - 500 < ledger(tab).red < before
}

test "nothing that's done at random breaks the page" {
  set_time_limit(120s)
  tab = open_page()
  tab.run_random_steps(40)
}
