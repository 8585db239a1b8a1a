// What the page tests of a feast share.
import test_tabs { BrowserTab, becomes_true, css, wait }
import ./helpers { ledger, open_page }

pub fn open_feast() -> BrowserTab {
  tab = open_page()
  tab.click("Call the guests")
  tab
}

// Presses F, and leaves the stream running once the cup shows `units`.
pub fn fill_to(tab: BrowserTab, units: Int) {
  tab.press("f")
  expect becomes_true(15s, () => ledger(tab).cup >= units)
}

// Presses F again once the cup shows `units`, and lets the stream land.
pub fn fill_a_cup(tab: BrowserTab, units: Int = 1200) {
  fill_to(tab, units)
  tab.press("f")
  wait(1s)
}

// Gives each guest a sip, which ends the feast 6.5 seconds after `delay`.
pub fn hurry_through(tab: BrowserTab, delay: Duration) {
  tab.click("Start over")
  tab.click("Call the guests")
  wait(delay)
  tab.press("f")
  wait(1500ms)
  for _ in 0..5 {
    wait(1s)
    tab.press("s")
  }
}

// The bar's two lines: the guest's wish or the result, and then the cup.
pub fn order(tab: BrowserTab) -> List<Text> { tab.texts(css(".order p")) }

pub fn guests(tab: BrowserTab) -> List<Text> { tab.texts(css(".guests li")) }

// Who the bar says is waiting, which has to be who's marked in the list.
pub fn waiting(tab: BrowserTab) -> Text {
  marked = tab.texts(css(".guests [aria-pressed=true]")).join(" and ")
  expect order(tab)[0].starts_with("The {marked.lower_ascii()} wants")
  marked
}

pub fn best(tab: BrowserTab) -> List<Text> { tab.texts(css("#best-feast")) }
