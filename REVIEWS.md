# Reviews

## 2027-01-08, of 9863f21

Three bugs, all in the page's layout and controls. I found no wrong figure and no panic.

### What I tried
I drove the built page in Chromium, with a software GPU and an emulated touch screen, and not on a real GPU or phone.
- Two runs from day 170 to day 900, with about 1,400 random rushes, holidays, wires, roadworks and habits. At about 940 points I compared the ledger, the plates, the bills, the books, the swings and a card with a model of my own, which took only the customers' daily whims from the program. They always agreed.
- A hasty firm under triple rushes and holidays at every shop, to a bill over $1,000,000, and then Start over. A run to day 7,171.
- A wire drawn twice, backward and across the river, a fourth rush, a second holiday, and the keys while the help is open.
- A finger on the middle of every site, at 16 sizes of phone and tablet.

### Bugs, worst first
**1. In a wide, low window, the charts' switch lies on top of the books, and takes taps that are meant for a habit.**
- Input: at 915 by 412, a large phone on its side, tap Books. Then tap the middle of the 1 in the Whole firm row.
- Right answer: the whole north gets 1 day's cover. README.md says that habits are set in the books, and in a window over 900 pixels wide the books have a place of their own.
- What it did: no habit changed, and the charts switched to South. "Charts North South Both" is drawn over the middles of all six of that row's buttons. At 932 by 430 it covers the Corner Shop's row, and with a mouse at 1024 by 500 it covers Elm Grocer's.

**2. On many upright phones, no site has a name.**
- Input: open the page at 393 by 659. It's the same at 375 by 640, 390 by 660, 412 by 680 and 430 by 700.
- Right answer: all 16 sites are named. README.md promises that "on phones from 360 by 640 up", and the smaller 360 by 640 does have names.
- What it did: it showed the small left-to-right map, with only a number on each plate, above the advice "Click the Corner Shop". At 390 by 661 the names are back.

**3. The Books button ignores the site in hand.**
- Input: on a tablet at 1024 by 768, tap the South Warehouse, so that its card is up. Then tap Books.
- Right answer: South's books. README.md says of both Books and B that they "open at the firm of the site that's pointed at or chosen", and B does open South's from there.
- What it did: it opened North's books, so the next tap on a Whole firm habit would change the other firm.

### For the owner to decide
- **A shut shop sells to its old queue, and pays nothing for their waiting.** This is README.md's open question. Start three rushes at the Corner Shop on day 170, and shut it on day 178, when it owes 153 crates. It hands over all 153 by day 181, with its shutter down, though the ticket says that it sells nothing. Those five days cost $0 for waiting, where an open shop pays $27,300. So a student may learn that shutting is the cheapest cure for a queue.
- **A finger can't leave a shop's card up.** The card shows only while the finger is down, and lifting it starts a rush, even after two seconds. Sliding it off first avoids the rush, but the card goes too. So on a phone it's hard to read why a shop orders as it does, or its opening day, without changing the experiment.
- **Some text is covered on the smallest touch screens.** At 320 by 568 the speed buttons hide most of the word Surprises. At 667 by 331 the charts' switch hides South's saving or loss, and at 844 by 340 it clips it. No test gives the page a touch screen, on which the buttons are larger.
