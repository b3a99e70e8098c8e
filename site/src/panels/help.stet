// How to read the map.
import widgets/dialog
import widgets/shortcuts
import ../commands
import ./captions { meaning_of_swing }

pub view Help(on.close) {
  <dialog.Dialog aria-label="How to read the map" on.close={on.close()}>
    <h2 tabindex="-1" autofocus>"How to read the map"</h2>
    <p>
      "Two firms of the same shape trade on either side of the river. Every site forecasts from the "
      "orders that reach it, and tops up its stock to match. That's sensible, but its supplier "
      "takes the topping up for real demand, and tops up in turn. This is the bullwhip effect."
    </p>
    <ul>
      <li>
        <b class="slips">"Slips"</b>" carry orders upstream, and turn pink when they're large."
      </li>
      <li>
        <b class="crates">"Boxes"</b>" hold ten crates each, and the heap on a site is its stock. "
        <b class="debts">"Red frames"</b>" are crates that it owes."
      </li>
      <li>
        <b class="wires">"Wires"</b>" tell a supplier of its buyer's real demand, within a day."
      </li>
      <li>
        <b>"Rings"</b>
        " record stock, 60 days to a lap: thin and red in a famine, thick and blue in a flood."
      </li>
      <li>
        <b>"Charts"</b>
        " show demand above and below the usual, for both firms together. A pale line "
        "shows what the same customers would have caused without your wires and roads. "
        {meaning_of_swing}
      </li>
    </ul>
    <p>
      "Scroll, pinch or press + and - to zoom, and the arrows to move the map. "
      "Tab chooses a site, and Enter starts a rush at a shop."
    </p>
    <shortcuts.Sheet commands={commands.all}/>
    <footer><button class="primary" on.click={on.close()}>"Back to the map"</button></footer>
  </dialog.Dialog>
}
