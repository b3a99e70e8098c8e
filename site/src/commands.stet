// The keys. With Tab to choose a site, they do and show all that the pointer can.
import extra/gestures
import widgets/shortcuts { Command }
import widgets/toasts
import ./hand
import ./panels/books
import ./rules/network { Place, supplier_of }
import ./session
import ./viewport

pub type Action =
  | holiday
  | rebuild_road
  | toggle_wire
  | next_card
  | toggle_books
  | close_books
  | pause
  | help

pub const all: List<Command<Action>> = [
  Command { id: :holiday, label: "Shut the chosen shop for a holiday", keys: "h" },
  Command { id: :rebuild_road, label: "Rebuild the chosen site's road", keys: "r" },
  Command { id: :toggle_wire, label: "Wire it to its supplier, or cut that wire", keys: "w" },
  Command { id: :next_card, label: "Show its road's card, and then its wire's", keys: "c" },
  Command { id: :toggle_books, label: "Open or close a firm's books", keys: "b" },
  Command { id: :close_books, label: "Close the books", keys: "escape" },
  Command { id: :pause, label: "Pause or play", keys: "p" },
  Command { id: :help, label: "Show this page", keys: "?" },
]

pub var shows_help = false
var listener = shortcuts.Listener()

pub fn set_help(is_shown: Bool) { @shows_help = is_shown }

pub fn press(event: KeyEvent) {
  steer(event)
  pressed = @listener.press(event, all) else return
  if event.repeat { return }
  chosen = hand.target.map(target => target.place())
  match pressed {
    :holiday => match chosen {
      some(place) => session.start_holiday(place)
      none => toasts.show("Choose a shop first, to give it a holiday.")
    }
    :rebuild_road => if chosen is some(buyer) { session.rebuild_road(buyer) }
    :toggle_wire => if chosen is some(buyer) { toggle_wire(buyer) }
    :next_card => hand.choose_next()
    :toggle_books => books.toggle()
    :close_books => books.close()
    :pause => session.toggle_pause()
    :help => set_help(true)
  }
}

// The arrows, +, - and 0 move the map wherever the focus is, unless the books keep a key.
fn steer(key: KeyEvent) {
  (width, height) = (F64(viewport.lens.window.x), F64(viewport.lens.window.y))
  motion = gestures.key(KeyEvent { ..key, target_is_self: true }, width, height) else return
  key.prevent_default()
  viewport.follow(motion)
  if motion.scale != 1.0 { hand.keep_choice_in_sight() }
}

fn toggle_wire(buyer: Place) {
  supplier = supplier_of(buyer) else return
  if session.economy.chain.at(buyer).is_wired {
    session.cut_wire(buyer)
  } else {
    session.string_wire(buyer, supplier)
  }
}
