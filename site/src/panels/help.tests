// What the help says.
import test_tabs { css }
import ../helpers/driving { open_undrawn }

with test_tabs

test "the help says all that the charts' tooltips do" {
  set_time_limit(8m)
  tab = open_undrawn()
  tip = tab.attribute(css(".captions > div:first-child"), "data-tip") else panic("it has a tip")
  tab.press("?")
  expect tab.has_text(css("dialog"), tip)
}

test "the help gives the bill's rates, the habits and the key for the books" {
  set_time_limit(8m)
  tab = open_undrawn()
  tab.press("?")
  for words in [
    "$1 for a crate in stock, $50 for one",
    "$20 of overtime for each one over 100",
    "hasty, usual or patient",
    "a firm's books",
  ] {
    expect tab.has_text(css("dialog"), words)
  }
}

test "the help explains holidays, and gives their key" {
  set_time_limit(8m)
  tab = open_undrawn()
  tab.press("?")
  for words in [
    "shuts it for the next 5 days",
    "each crate still costs $50 a day",
    "Shut the chosen shop for a holiday",
  ] {
    expect tab.has_text(css("dialog"), words)
  }
}
