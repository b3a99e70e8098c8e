// The experiment that README.md begins with, step for step.
import test_tabs { BrowserTab, css }
import ./helpers/driving { click_on, open_undrawn, play_until, wire }
import ./helpers/reading { bill_of }

with test_tabs

fn open_on_day_170() -> BrowserTab {
  tab = open_undrawn()
  for control in ["Pause", "Start over"] { tab.click(control) }
  tab
}

fn rush_until_day_210(tab: BrowserTab) {
  click_on(tab, :corner_shop)
  play_until(tab, 210, within: 33s)
}

test "ten more crates a day at the Corner Shop become 111 at the factory" {
  set_time_limit(8m)
  tab = open_on_day_170()
  rush_until_day_210(tab)
  expect tab.texts(css(".peaks")) == [
    "Daily peaks since the rush at Corner Shop: "
      + "customers +11 → shop +19 → depot +36 → warehouse +66 → factory +111",
  ]
  expect bill_of(tab, :north)
    == ["North's bill", "$78,071", "If left alone", "$78,071", "Saving or loss", "none"]
}

test "with a wire to the factory they become 23, which saves $17,667" {
  set_time_limit(8m)
  tab = open_on_day_170()

  // A reader comes here from the first half, and a fresh page gives the same.
  if each(true, false) {
    rush_until_day_210(tab)
    tab.click("Start over")
  }

  wire(tab, :corner_shop, :north_factory)
  rush_until_day_210(tab)
  expect tab.texts(css(".peaks")) == [
    "Daily peaks since the rush at Corner Shop: "
      + "customers +11 → shop +19 → depot +24 → warehouse +25 → factory +23",
  ]
  expect bill_of(tab, :north)
    == ["North's bill", "$60,404", "If left alone", "$78,071", "Saving", "$17,667"]
}
