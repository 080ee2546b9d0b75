# Reviews

## 2027-01-08, at 9b6b5df

I found three bugs, each of which changes the plan without being asked to. I found no wrong figure.

### What I tried

All of it was in Chromium 156, and touch was emulated.

- 300 generated ranches and plans, against a separate model that I wrote after reading the rules and the code. They had empty classes, no pastures, short pastures, rains out of order, and moves that shared a week or came too late. Every line of the result, the tons of "Buy enough hay", the shading, the marked week and its gains agreed.
- Bad, blank and oddly written numbers, and reloading or closing the tab in the middle of an entry.
- A file that's cut short, and one with a byte order mark and an odd name. Replacing a ranch, refusing to, and undoing it. Storage that's full or unreadable, and two tabs.
- Double clicks, Ctrl+Z, the mouse wheel, and swipes on a phone.
- 100 pastures with "Buy enough hay" in each of 44 weeks, where a change takes 2 s.

### Bugs

Each starts from the sample.

**1. On a phone, scrolling past the calendar moves a sale and saves it.**

- Input: on a 390 × 800 touch screen, put a finger on the line of "Sell 70 older cows", a quarter of the way along and well away from its dot. Swipe straight up to scroll.
- Right answer: the page scrolls, and the sale stays on Sep 6. She dragged no dot, and only wanted to see the charts below.
- What it did: the page scrolled, and the sale jumped to Jun 7. With no rain, "Where you end up" went from $229,385 to $293,883. The warning that feed runs out on Nov 1 became "the herd is fed until turnout and the reserve is never grazed". There was no notice, and Undo was off the screen. After a reload the sale was still on Jun 7, and Undo doesn't outlast a reload.
- It happened on all four lanes, scrolling up or down. The same swipe on the Grass chart changed nothing. Given to `stet eval site/src/app.stet`, this ends with "Jun 7" and not "Sep 6":

      tab = open_blank_tab(); tab.add_touch_screen(); tab.resize(390, 800); tab.visit("/"); tab.finger_down("Week to sell 70 older cows", 75, 13); tab.finger_move("Week to sell 70 older cows", 75, -150); tab.finger_up(); tab.texts(css(".lane .tag"))

**2. A double click on a form's button changes the week of the move that's behind it.**

- Input: in a 1920 × 950 window that isn't scrolled, press "Buy hay", and double-click "Add to plan".
- Right answer: 25 tons are added on Aug 2, and the other moves stay where they were.
- What it did: it added them, and also moved "Buy 60 tons of hay" from Jun 7 to Oct 4, and saved that with no notice. The headline then read "You can wait until Jul 5", where it had said Aug 2 with less hay.
- In the form for "Sell 70 older cows", a double click on "Save" moved that sale from Sep 6 to Oct 4, and one on "Cancel" moved it to Sep 27. Undo puts each back, if she notices. It depends on the window, since a lane has to be behind the button.

**3. Saving a sale's form takes back another tab's change to its class or its head.**

- Input: open the form for "Sell 70 older cows". In a second tab, change that move's head to 40, and save. In the first, change only Class, to Cows, and save.
- Right answer: "Sell 40 cows". README.md says that "saving a move's form keeps what another tab did meanwhile, apart from what you changed in the form".
- What it did: "Sell 70 cows", with no notice. Likewise, if the second tab changes Class to Cows and the first changes only the head to 50, the move is "Sell 50 older cows".

### For the owner to decide

These follow README.md, but could hurt.

1. **The marked week can rest on far more hay than the lane shows.** Add "Buy enough hay" on Oct 4. Its lane reads 33 tons with no rain, and the headline reads "Your grass lets you wait all season to sell 70 older cows". Waiting that long takes 106 tons, which shows only once the sale is moved. The chart counts their cost, but she could order 33 tons and wait. The headline credits "your grass" even on a ranch with no pastures. Should it give the hay that it counts on?
2. **"Buy enough hay" ignores the plan's later moves.** On Apr 19 it buys 411 tons for $78,090, though with the sample's other moves, 33 typed tons make the plan safe. The form says that they aren't counted.
3. **It can fall short if you guess that rain grows less than drought.** With growth after rain at 0%, and it as the only move on Apr 19, the herd goes unfed for 40 days with rain soon. The warning says so.
4. **A safe plan can need cash that she doesn't have.** Make it the only move, on Jul 5, with 500 tons to be had for the winter. Cash ends the season at −$84.9k in two futures, and only the Cash chart shows it.
5. **A saved ranch that can't be read is replaced with no question,** by the next entry or file. The page says that it couldn't be read, and the old text stays in the browser's storage, but the page has no way to get it back.
6. **A buy-back price that's edited out of a saved ranch is read as 0.** Without the older cows', no rain ends up $147,000 better, with no notice.

README.md also says that a crash can lose a minute of changes. I killed the browser's main process twice, and lost none. I didn't try its 1,700 largest pastures.
