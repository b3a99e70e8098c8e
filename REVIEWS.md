# Reviews

Bugs 1 to 5 below have since been fixed. So have a shut shop's free queue, and the covered controls and text in windows from 320 by 340 up.

## 2027-01-08, of 9863f21

Three bugs, all in the page's layout and controls. I found no wrong figure and no panic.

### What I tried
I drove the built page in Chromium, with a software GPU and an emulated touch screen, and not on a real GPU or phone.
- Two runs from day 170 to day 900, with about 1,400 random rushes, holidays, wires, roadworks and habits. At about 940 points I compared the ledger, the plates, the bills, the books, the swings and a card with a model of my own, which took only the customers' daily whims from the program. They always agreed.
- A hasty firm under triple rushes and holidays at every shop, to a bill over $1,000,000, and then Start over. A run to day 7,171.
- A wire drawn twice, backward and across the river, a fourth rush, a second holiday, and the keys while the help is open.
- A finger on the middle of every site, at 16 sizes of phone and tablet.

### Bugs, worst first
**1. In a wide, low window, the charts' switch lies on top of the books, and takes taps that are meant for a habit.**
- Input: at 915 by 412, a large phone on its side, tap Books. Then tap the middle of the 1 in the Whole firm row.
- Right answer: the whole north gets 1 day's cover. README.md says that habits are set in the books, and in a window over 900 pixels wide the books have a place of their own.
- What it did: no habit changed, and the charts switched to South. "Charts North South Both" is drawn over the middles of all six of that row's buttons. At 932 by 430 it covers the Corner Shop's row, and with a mouse at 1024 by 500 it covers Elm Grocer's.

**2. On many upright phones, no site has a name.**
- Input: open the page at 393 by 659. It's the same at 375 by 640, 390 by 660, 412 by 680 and 430 by 700.
- Right answer: all 16 sites are named. README.md promises that "on phones from 360 by 640 up", and the smaller 360 by 640 does have names.
- What it did: it showed the small left-to-right map, with only a number on each plate, above the advice "Click the Corner Shop". At 390 by 661 the names are back.

**3. The Books button ignores the site in hand.**
- Input: on a tablet at 1024 by 768, tap the South Warehouse, so that its card is up. Then tap Books.
- Right answer: South's books. README.md says of both Books and B that they "open at the firm of the site that's pointed at or chosen", and B does open South's from there.
- What it did: it opened North's books, so the next tap on a Whole firm habit would change the other firm.

### For the owner to decide
- **A shut shop sells to its old queue, and pays nothing for their waiting.** This is README.md's open question. Start three rushes at the Corner Shop on day 170, and shut it on day 178, when it owes 153 crates. It hands over all 153 by day 181, with its shutter down, though the ticket says that it sells nothing. Those five days cost $0 for waiting, where an open shop pays $27,300. So a student may learn that shutting is the cheapest cure for a queue.
- **A finger can't leave a shop's card up.** The card shows only while the finger is down, and lifting it starts a rush, even after two seconds. Sliding it off first avoids the rush, but the card goes too. So on a phone it's hard to read why a shop orders as it does, or its opening day, without changing the experiment.
- **Some text is covered on the smallest touch screens.** At 320 by 568 the speed buttons hide most of the word Surprises. At 667 by 331 the charts' switch hides South's saving or loss, and at 844 by 340 it clips it. No test gives the page a touch screen, on which the buttons are larger.

## 2027-01-08, a second review, of ce3931a

Two more bugs, both in which site the card and the keys are about. I found no wrong figure and no panic. The code hasn't changed, so the three bugs above still stand.

### What I tried
I looked where the first review didn't, again in Chromium with a software GPU and an emulated touch screen, and not on a real GPU or phone.
- About 7,000 random gestures, keys, resizes and uneven frames. They included pinches with up to four fingers, canceled touches, and the wheel or a key in the middle of a drag. Nothing panicked, and the ledger always balanced.
- Undoing things. Start over at 4× gave the same figures on day 500 as a fresh page at 1×, and so did a road, a wire and a habit that were changed and put back while paused. When they were put back after 50 days, the loss died away to none.
- A crash of the GPU, no GPU at all, and windows from 1 by 1 to 7680 by 4320.
- Keys with Caps Lock or Ctrl, or with the focus on Surprises. A held Enter, a right click during a drag, and a drag that ends off the map.
- Whether every button in the books can be reached, at 28 sizes of touch screen. I also looked at the rings on day 1,120, after 400 days of floods, and at all eight shops shut on a phone.

### Bugs, worst first
**4. When a key moves the map, the card and the keys stay with the site that used to be under the pointer.**
- Input: at 1440 by 780, rest the mouse on the middle of Quay Market, at (91, 381). Press `+`, which brings Quay Depot under the pointer and takes Quay Market out of the window. Then press H.
- Right answer: Quay Depot's card, and a message that it isn't a shop. README.md says that H is for "the shop that's pointed at or chosen", and Quay Market is neither.
- What it did: it kept Quay Market's card, and shut Quay Market, which was out of sight. Only Start over can undo that. R paves Quay Market's road in the same way, and the arrows leave the card behind as `+` does. Moving the mouse by one pixel brings up Quay Depot's card.

**5. If the GPU is lost while a site has the focus, that site stays chosen, even through Start over.**
- Input: Tab to Hill Stores, lose the GPU, as in `tab.lose_gpu(missing_for: 1s)`, and wait for the picture to come back. Click open country, click Start over, and press H.
- Right answer: no card, and "Choose a shop first, to give it a holiday." No site has the focus or the pointer, and README.md says that "H with no site in hand brings a message".
- What it did: Hill Stores' card stayed up throughout, and H shut Hill Stores in the new world. Tabbing to a site again puts it right. It's the same when Chromium's GPU process really crashes.

### For the owner to decide
- **A tap on a site's heap can rebuild a road that the heap hides.** At 390 by 664, start three rushes at each northern shop on day 170, and play to day 210. The North Factory's heap then covers all that showed of the road to its warehouse. A tap on the middle of the heap paves that road, and doesn't bring up the factory's card.
- **A sideways swipe on the books or the bills can leave the page.** At 390 by 664, a swipe to the right on either was taken as the browser's Back, though one on the map wasn't. The page saves nothing, and a student may well swipe to change between the two firms' books.
- **On a phone, a message covers controls for its five seconds.** At 390 by 664, a second tap on Holiday puts one over the books' tabs and their close button, and a tap on that button is lost. The message for a fourth rush covers four of the eight shops.
- **The first review's covered controls and text turn up at more sizes.** At 320 by 454 the charts' switch lies on the books, as in bug 1. On a touch screen at 1024 by 690, the books clip the foot of both firms' saving or loss. At 280 by 653, which is narrower than README.md promises, the buttons for 5 days' cover are off the edge.
