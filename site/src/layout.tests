// How the page fits windows and phones of every size.
import test_tabs { BrowserTab, css, wait }
import ./feast_helpers { fill_to }
import ./helpers { camera_for, is_chocolate, jars, open_page, open_phone }

with test_tabs

// style.css changes the layout just past 35, 38, 44 and 60rem of width, and 30rem of height. These
// are the pixels on both sides of each.
const edge_widths: List<Int> = [560, 561, 608, 609, 704, 705, 960, 961]
const edge_heights: List<Int> = [480, 481]

test "the page fits a phone either way up, with Pour on the first screen" {
  (width, height) = each((320, 640), (390, 760), (780, 360))
  tab = open_phone(width: width, height: height)
  expect not tab.overflows_horizontally(css("html"))
  button = tab.bounding_box("Pour")
  expect button.y + button.height <= F64(height) and tab.bounding_box(jars()).height >= 300.0
  expect is_chocolate(tab, camera_for(tab), -15.0, 10.0)
}

test "at a feast, a phone shows the guest's wish, the cup, the stage and the buttons together" {
  set_time_limit(120s)
  (width, height) = each((320, 568), (375, 553), (390, 760), (568, 320), (667, 375), (780, 360))
  tab = open_phone(width: width, height: height)
  call = tab.bounding_box("Call the guests")
  expect call.y + call.height <= F64(height)
  tab.tap("Call the guests")
  wait(200ms)

  buttons: List<Text> = ["Fill the cup", "Serve", "Pour", "Height", "Show me", "Start over"]
  words = [css("#wish"), css("#cup"), css("#how-to-choose"), css(".controls [role=status]")]
  for part in buttons + [jars()] + words {
    box = tab.bounding_box(part)
    expect box.x >= 0.0 and box.x + box.width <= F64(width) and box.width >= 40.0
    expect box.y >= 0.0 and box.y + box.height <= F64(height)
  }

  expect tab.bounding_box(jars()).height >= 0.44 * F64(height)
  for part in ["html", "#wish", "#cup"] { expect not tab.overflows_horizontally(css(part)) }
}

test "Start over is on the screen of a small phone that's on its side" {
  button = open_phone(width: 667, height: 375).bounding_box("Start over")
  expect button.x + button.width <= 667.0
}

test "at any size of window, every control keeps its name and fits across it" {
  set_time_limit(120s)
  tab = open_page()
  for width in edge_widths + [320, 390, 640, 667, 740] {
    for height in edge_heights + [320, 375, 600, 1000] {
      tab.resize(width, height)
      expect tab.name_of(css("#height")) == "Height"
      for control in [
        "Pour", "Height", "Show me", "Put down", "Start over", "About", "Sound", "Call the guests",
      ] {
        box = tab.bounding_box(control)
        expect box.x >= 0.0 and box.x + box.width <= F64(width) and box.width >= 40.0
      }
    }
  }
}

test "at any size of window, Serve is beside Fill the cup" {
  set_time_limit(120s)

  // A touch screen has larger buttons.
  tab = if each(false, true) { open_phone() } else { open_page() }
  tab.click("Call the guests")
  for width in edge_widths + [320, 360, 480, 600, 700, 850, 900, 1280] {
    for height in edge_heights + [375, 800, 1000] {
      tab.resize(width, height)
      (fill, serve) = (tab.bounding_box("Fill the cup"), tab.bounding_box("Serve"))
      expect serve.y == fill.y and 0.0 < serve.x - (fill.x + fill.width) < 20.0
      expect fill.x >= 0.0 and serve.x + serve.width <= F64(width)
    }
  }
}

// The weaver's wish is the longest, and the cup's line is at its longest past 1,000 units.
fn open_long_order(has_touch: Bool) -> BrowserTab {
  tab = if has_touch { open_phone() } else { open_page() }
  tab.click("Call the guests")
  tab.press("2")
  fill_to(tab, 1000)
  tab.press("f")
  expect tab.texts(css("#wish")) == ["The weaver wants 1,200 units, head 2.0 cm"]
  tab
}

fn shows_whole_bar(tab: BrowserTab, width: Int, height: Int) -> Bool {
  tab.resize(width, height)
  boxes = tab.bounding_boxes(css(".order p, .order p span, .serving button"))
  boxes.all(box => box.x >= 0.0 and box.x + box.width <= F64(width))
    and boxes.all(box => box.y >= 0.0 and box.y + box.height <= F64(height))
    and not tab.overflows_horizontally(css("html, .serving, .order p, .serving button"))
}

test "a small window shows the whole of the guest's wish, the cup's line and both buttons" {
  set_time_limit(120s)
  tab = open_long_order(each(false, true))
  for width in [561, 600, 660] { expect shows_whole_bar(tab, width, 500) }
}

test "at any width from 320 pixels up, the feast's bar is whole and the page doesn't scroll sideways" {
  set_time_limit(300s)
  tab = open_long_order(each(false, true))
  tab.set_frame_rate(1)
  var widths = edge_widths + [1280, 1920], cut_off = List<(Int, Int)>()
  for width in 320..=1000 by 20 { widths.push(width) }
  for width in widths {
    for height in edge_heights + [375, 600, 1000] {
      if not shows_whole_bar(tab, width, height) { cut_off.push((width, height)) }
    }
  }

  expect cut_off == []
}

test "in a small window, the bar keeps its height as the cup fills and when the feast ends" {
  set_time_limit(120s)
  tab = open_phone(width: 561, height: 500)
  tab.click("Call the guests")
  height = tab.bounding_box(css(".serving")).height
  fill_to(tab, 1000)
  for _ in 0..5 {
    tab.press("s")
    wait(1s)
    expect tab.bounding_box(css(".serving")).height == height
  }

  expect tab.has_text(css("#wish"), "0 of 5 pleased") and shows_whole_bar(tab, 561, 500)
}
