// The ledger, and the controls for the clock.
import test_tabs { BrowserTab, css, wait }
import ../helpers/driving { click_on, open_undrawn }
import ../rules/economy { Economy }

with test_tabs

fn ledger(tab: BrowserTab) -> List<Int> {
  tab.texts(css(".ledger dd")).filter_map(figure => figure.replace(",", "").to_int())
}

test "the ledger balances through a rush" {
  set_time_limit(8m)
  tab = open_undrawn()
  chain = Economy.opening().chain
  expect tab.texts(css(".ledger dt")) == ["crates made", "stored", "traveling", "sold"]
  expect ledger(tab) == [chain.made, chain.stored(), chain.traveling(), chain.sold()]
  click_on(tab, :corner_shop)
  for _ in 0..4 {
    wait(2s)
    [made, stored, traveling, sold] = ledger(tab) else panic("the ledger has four figures")
    expect made == stored + traveling + sold and sold > chain.sold()
  }
}

test "the clock can be paused, hurried and started over" {
  set_time_limit(8m)
  tab = open_undrawn()
  wait(2s)
  tab.click("Pause")
  wait(2s)
  expect tab.is_visible("Day 172")
  tab.click("4×")
  tab.click("Play")
  wait(2s)
  expect tab.is_visible("Day 182")
  tab.click("Surprises")
  tab.click("Start over")
  expect tab.is_visible("Day 170") and not tab.is_checked("Surprises")
}
