// The two firms' bills, as the page shows them.
import test_tabs { wait }
import ../helpers/driving { click_on, open_undrawn, wire }
import ../helpers/reading { bill_of }
import ../rules/economy { Economy }

with test_tabs

fn untouched_bill(firm: Firm, amount: Int) -> List<Text> {
  [
    "{firm.title}'s bill",
    dollars(amount),
    "If left alone",
    dollars(amount),
    "Saving or loss",
    "none",
  ]
}

test "each firm opens with a bill, and wires bring a saving to just their own" {
  set_time_limit(8m)
  tab = open_undrawn()
  var expected = Economy.opening()
  for firm in Firm.all {
    expect bill_of(tab, firm) == untouched_bill(firm, expected.bill(firm))
  }

  wire(tab, :corner_shop, :north_factory)
  click_on(tab, :corner_shop)
  tab.click("4×")
  wait(8100ms)
  expect expected.string_wire(:corner_shop, :north_factory) and expected.start_rush(:corner_shop)
  for _ in 0..40 { expected.pass_day() }
  (bill, alone) = (expected.bill(:north), expected.bill_if_left_alone(:north))
  expect bill_of(tab, :north) == [
    "North's bill",
    dollars(bill),
    "If left alone",
    dollars(alone),
    "Saving",
    dollars(alone - bill),
  ]
  expect bill_of(tab, :south) == untouched_bill(:south, expected.bill(:south))
}
