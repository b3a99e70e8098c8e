// Each firm's bill, beside what it would have been if left alone.
import icons { Icon }
import ../rules/accounts { billed_days }
import ../rules/network { Firm }
import ../session
import ../viewport
import ./books
import ./money { dollars }

pub view Bills() {
  <section
    class="bills"
    class.strip={not viewport.lens.has_sidebar()}
    class.broad={viewport.lens.has_books_in_sidebar()}
    aria-labelledby="bills-title"
  >
    <h2 id="bills-title" class.sr-only={not viewport.lens.has_sidebar()}>
      "The last {billed_days} days"
    </h2>
    <button
      id="books-button"
      class="small"
      aria-expanded={viewport.lens.shows_books}
      aria-keyshortcuts="B"
      // A press would otherwise take the focus from the chosen site, before the click.
      on.mousedown={event.prevent_default()}
      on.click={books.toggle()}
    >
      <Icon name={icons.book_open}/>"Books"
    </button>
    for firm in Firm.all { <Bill firm={firm}/> }
  </section>
}

view Bill(firm: Firm) {
  live saving = session.economy.saving(firm)

  <dl id="bill-{firm.name}">
    <div class="due">
      <dt>"{firm.title}'s bill"</dt><dd>{dollars(session.economy.bill(firm))}</dd>
    </div>
    <div><dt>"If left alone"</dt><dd>{dollars(session.economy.bill_if_left_alone(firm))}</dd></div>
    if @saving > 0 {
      <div class="saving"><dt>"Saving"</dt><dd>{dollars(@saving)}</dd></div>
    } else if @saving < 0 {
      <div class="loss"><dt>"Loss"</dt><dd>{dollars(-@saving)}</dd></div>
    } else {
      <div><dt>"Saving or loss"</dt><dd>"none"</dd></div>
    }
  </dl>
}
