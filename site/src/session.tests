// The running world: starting it over, and leaving it to itself.
import test_tabs { css, wait }
import ./helpers/driving { open_undrawn, play_until }
import ./helpers/reading { open_books, plate_boxes }

with test_tabs

test "Start over leaves the pause, the speed, the charts, the zoom and the books as they are" {
  set_time_limit(8m)
  tab = open_undrawn()
  for control in ["Pause", "½×", "South"] { tab.click(control) }
  for _ in 0..2 { tab.press("+") }
  tab.click("Books")
  plates = plate_boxes(tab)
  tab.click("Start over")
  wait(2s)
  expect tab.is_visible("Day 170") and plate_boxes(tab) == plates
  expect tab.texts(css(":is(.controls, .scope) [aria-pressed=true]")) == ["½×", "South"]
  expect open_books(tab) == "South's books"
  tab.click("Play")
  wait(8400ms)
  expect tab.is_visible("Day 175")
}

test "a surprise takes over the peaks on day 219, and doesn't count as the visitor's rush" {
  set_time_limit(8m)
  tab = open_undrawn()
  for control in ["Pause", "4×"] { tab.click(control) }
  play_until(tab, 218, within: 10s)
  expect tab.has_text(css(".peaks"), "the rush at Mill Pantry:")
  play_until(tab, 219)
  expect tab.has_text(css(".peaks"), "the rush at Elm Grocer:")
  expect tab.texts(css(".advice")) == ["Click the Corner Shop, or any other, to start a rush."]
}
