// How to read the map.
import widgets/dialog
import widgets/shortcuts
import ../commands
import ../rules/accounts { billed_days, overtime_rate, regular_batch, stock_rate, waiting_rate }
import ../rules/economy { holiday_days }
import ./captions { meaning_of_swing }

pub view Help(on.close) {
  <dialog.Dialog aria-label="How to read the map" on.close={on.close()}>
    <h2 tabindex="-1" autofocus>"How to read the map"</h2>
    <p>
      "Two firms of the same shape trade on either side of the river. Every site forecasts from the "
      "orders that reach it, and tops up its stock to match. That's sensible, but its supplier "
      "takes the topping up for real demand, and tops up in turn. This is the bullwhip effect."
    </p>
    <ul>
      <li>
        <b class="slips">"Slips"</b>" carry orders upstream, and turn pink when they're large."
      </li>
      <li>
        <b class="crates">"Boxes"</b>" hold ten crates each, and the heap on a site is its stock. "
        <b class="debts">"Red frames"</b>" are crates that it owes."
      </li>
      <li>
        <b class="wires">"Wires"</b>" tell a supplier of its buyer's real demand, within a day."
      </li>
      <li>
        <b>"Rings"</b>
        " record stock, 60 days to a lap: thin and red in a famine, thick and blue in a flood."
      </li>
      <li>
        <b>"Charts"</b>
        " show demand above and below the usual, for North, South or Both, as the switch says. "
        "A pale line shows what the same customers would have caused if left alone, without your "
        "wires, roads and habits. "
        {meaning_of_swing}
      </li>
      <li>
        <b class="crates">"Bills"</b>
        " add up a firm's last {billed_days} days. Each day costs ${stock_rate} for a crate in stock, "
        "${waiting_rate} for one that a shop's customers are waiting for, and ${overtime_rate} of overtime "
        "for each one over {regular_batch} in a factory's order. The Books have each site's share."
      </li>
      <li>
        <b class="habits">"Habits"</b>
        " are set in the Books, and count from a site's next order. At a hasty, usual or patient "
        "pace, its forecast moves 1/3, 1/5 or 1/10 of the way toward demand, and its order makes up "
        "1/2, 1/4 or 1/8 of the gap. Its cover is 1, 3 or 5 days of stock, which it moves toward by "
        "0.1 of a day at a time. A lilac ring marks a site whose habits you've changed."
      </li>
      <li>
        <b>"Holidays"</b>
        " show that a dip cracks the whip too. A shop's Holiday button in the Books shuts it for the "
        "next {holiday_days} days. Nobody comes, even in a rush, and they don't come later. It still orders, "
        "takes its deliveries and pays for its stock. Anyone who was already waiting gets their crates "
        "as they arrive, and until then each crate still costs ${waiting_rate} a day. "
        "The chain that's left alone has the same holidays."
      </li>
    </ul>
    <p>
      "Scroll, pinch or press + and - to zoom, and the arrows to move the map. "
      "Tab chooses a site, and Enter starts a rush at a shop. In the Books, Tab goes "
      "through the habits and the Holiday buttons, and the arrows on their tabs change the firm."
    </p>
    <shortcuts.Sheet commands={commands.all}/>
    <footer><button class="primary" on.click={on.close()}>"Back to the map"</button></footer>
  </dialog.Dialog>
}
