// One firm's books: what each of its sites has been charged, and the controls for their habits and
// holidays. They aren't modal, so that the map and the charts can be used meanwhile.
import fields
import icons { Icon }
import extra/data_table
import widgets/tabs
import ../hand
import ../lessons
import ../rules/accounts
import ../rules/habits { Choice, Cover, Pace }
import ../rules/network { Firm, Place }
import ../session
import ../viewport
import ./money { dollars }

// Whose books these are. Whether they're open is kept by the lens, since the map makes room for
// them.
var chosen_firm = Firm.north
live open_firm: Firm? = if viewport.lens.shows_books { @chosen_firm } else { none }

// The site that had the focus when the books were opened, and gets it back.
var opened_from: Place? = none

// Opens the books of the firm whose site is in hand, or else of the one in the charts. If they're
// open already, and no other firm's site is in hand, it closes them.
pub fn toggle() {
  in_hand = hand.target.map(target => target.place().firm)
  if @open_firm is some(firm) and (in_hand else firm) == firm { return close() }
  @chosen_firm = in_hand else session.scope.firm else Firm.north
  @opened_from = hand.chosen.map(target => target.place())
  set_open(true)
  Window.focus("books")
}

pub fn close() {
  if @open_firm is none { return }
  set_open(false)
  if hand.chosen is not none { return }
  Window.focus(if @opened_from is some(place) { "plate-{place.name}" } else { "books-button" })
}

// A card that a finger has left up would lie over the books and take their taps, or be about a spot
// that the map has since moved from, so it's put away.
fn set_open(is_open: Bool) {
  viewport.show_books(is_open)
  hand.put_card_away()
}

// The advice asks for the books in its turn, unless they're open then.
task note_reading {
  run while @open_firm is not none and lessons.current == :books

  lessons.finish(:books)
}

pub view Books() {
  firm = @open_firm else return

  // The arrows change the tab or scroll the books, so they mustn't move the map too.
  <section
    id="books"
    class.in-sidebar={viewport.lens.has_books_in_sidebar()}
    aria-label="Books"
    tabindex="-1"
    on.keydown={if event.key.starts_with("Arrow") { event.stop_propagation() }}
  >
    <header>
      <tabs.Tabs
        id="firms"
        aria-label="Firm"
        items={Firm.all}
        selected={firm}
        on.select={@chosen_firm = value}
      >
        view label(owner) { "{owner.title}'s books" }
      </tabs.Tabs>
      <button class="ghost icon small" aria-label="Close the books" on.click={close()}>
        <Icon name={icons.x}/>
      </button>
    </header>
    <tabs.Panel id="firms">
      <Split firm={firm}/>
      <Sites firm={firm}/>
    </tabs.Panel>
  </section>
}

view Split(firm: Firm) {
  live bill = session.economy.accounts.bill(firm)

  <dl>
    <Part label="Stock" amount={@bill.stock} rate={accounts.stock_rate} unit="a crate a day"/>
    <Part label="Waiting" amount={@bill.waiting} rate={accounts.waiting_rate} unit="a crate a day"/>
    <Part
      label="Overtime"
      amount={@bill.overtime}
      rate={accounts.overtime_rate}
      unit="a crate over {accounts.regular_batch}"
    />
  </dl>
}

view Part(label: Str, amount: Int, rate: Int, unit: Str) {
  <div>
    <dt>{label}</dt><dd>{dollars(amount)}</dd><dd class="rate">"{dollars(rate)} {unit}"</dd>
  </div>
}

// A row of the table, which is for one site or for all of a firm's.
data Entry { title: Text, firm: Firm, site: Place? }

Entry is fields.Fields

fn Entry.places(self) -> List<Place> {
  if @site is some(place) { [place] } else { @firm.places() }
}

fn entries_for(firm: Firm) -> List<Entry> {
  sites = firm.places().map(place => Entry { title: place.title, firm, site: place })
  [Entry { title: "Whole firm", firm, site: none }][..] + sites
}

view Sites(firm: Firm) {
  live columns = [
    data_table.column("title", "Site and charges", sortable: false),
    data_table.column("pace", "Pace", has_data: false),
    data_table.column("cover", "Days' cover", has_data: false),
  ]
  live table = data_table.table(entries_for(firm), entry => entry.title, @columns)

  <data_table.Table table={@table} label="{firm.title}'s sites" cards={false} class="sites">
    view cell(entry, field) {
      match field {
        "pace" => <div class="segmented" role="group" aria-label="{entry.title}: pace">
          for pace in Pace.all {
            <Option entry={entry} choice={:pace(pace)}>{pace.title}</Option>
          }
        </div>
        "cover" => <div class="segmented" role="group" aria-label="{entry.title}: cover">
          for cover in Cover.all {
            <Option entry={entry} choice={:cover(cover)}>"{cover.days}"</Option>
          }
        </div>
        else => <Charged entry={entry}/>
      }
    }
  </data_table.Table>
}

view Charged(entry: Entry) {
  if entry.site is some(place) {
    bill = session.economy.accounts.site_bill(place)
    <div class="charged">
      <span>{entry.title}</span>
      if place.tier == :shop { <Holiday shop={place}/> }
      <strong>{dollars(bill.total())}</strong>
    </div>
    <small>
      <span>"stock {dollars(bill.stock)}"</span>
      if place.tier == :shop { <span>"waiting {dollars(bill.waiting)}"</span> }
      if place.tier == :factory { <span>"overtime {dollars(bill.overtime)}"</span> }
    </small>
  } else {
    <div class="charged">
      <b>{entry.title}</b><strong>{dollars(session.economy.bill(entry.firm))}</strong>
    </div>
  }
}

// A shut shop's button can still be pressed, for the message that says when it opens.
view Holiday(shop: Place) {
  <button
    class="small holiday"
    aria-label="{shop.title}: holiday"
    aria-pressed={session.economy.is_shut(shop)}
    on.click={session.start_holiday(shop)}
  >
    "Holiday"
  </button>
}

// A whole firm's button is pressed only if all of its sites have that habit.
view Option(entry: Entry, choice: Choice, children: view()) {
  <button
    class="small"
    aria-label="{entry.title}: {choice.words()}"
    aria-pressed={entry.places().all(place => session.economy.chain.at(place).habits.has(choice))}
    on.click={session.choose_habit(entry.places(), choice)}
  >
    children()
  </button>
}
