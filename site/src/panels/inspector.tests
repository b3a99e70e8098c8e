import test_tabs { BrowserTab, wait }
import ../helpers/driving { open_undrawn, plate }
import ../helpers/reading { card_figures, card_notes }

with test_tabs

// The card's reasoning and its habits, once its sum has been checked.
fn explanation(tab: BrowserTab, parts: Int) -> List<Text> {
  tab.focus(plate(:corner_shop))
  [_, forecast, wanted, owes, stock, ordered, _, order] =
    card_figures(tab) else panic("it has eight figures")
  gap = wanted + owes - stock - ordered
  expect gap > 16 and order == forecast + gap / parts
  card_notes(tab)[..2].map(words => words.replace("\n", " "))
}

test "a card names a new habit at once, and explains each order by the pace that placed it" {
  set_time_limit(8m)
  tab = open_undrawn()
  tab.press_in(plate(:corner_shop), "enter")
  wait(1s)
  by_quarter = "That's its forecast, plus a quarter of the gap."
  expect explanation(tab, 4) == [by_quarter, "Habits: usual pace, 3 days' cover"]

  for control in ["Books", "Corner Shop: patient pace", "Corner Shop: 5 days' cover"] {
    tab.click(control)
  }

  habits = "Habits: patient pace, 5 days' cover"
  expect explanation(tab, 4) == [by_quarter, "{habits} Today: usual pace, 3.0 days' cover"]
  wait(800ms)
  expect explanation(tab, 8) == [
    "That's its forecast, plus an eighth of the gap.",
    "{habits} Today: patient pace, 3.1 days' cover",
  ]

  tab.click("Corner Shop: hasty pace")
  tab.click("Corner Shop: 3 days' cover")
  wait(800ms)
  expect explanation(tab, 2)
    == ["That's its forecast, plus half of the gap.", "Habits: hasty pace, 3 days' cover"]
}
