# Reviews

## 2027-01-08, at 9b6b5df

I found three bugs, each of which changes the plan without being asked to. I found no wrong figure.

### What I tried

All of it was in Chromium 156, and touch was emulated.

- 300 generated ranches and plans, against a separate model that I wrote after reading the rules and the code. They had empty classes, no pastures, short pastures, rains out of order, and moves that shared a week or came too late. Every line of the result, the tons of "Buy enough hay", the shading, the marked week and its gains agreed.
- Bad, blank and oddly written numbers, and reloading or closing the tab in the middle of an entry.
- A file that's cut short, and one with a byte order mark and an odd name. Replacing a ranch, refusing to, and undoing it. Storage that's full or unreadable, and two tabs.
- Double clicks, Ctrl+Z, the mouse wheel, and swipes on a phone.
- 100 pastures with "Buy enough hay" in each of 44 weeks, where a change takes 2 s.

### Bugs

Each starts from the sample.

**1. On a phone, scrolling past the calendar moves a sale and saves it.**

- Input: on a 390 × 800 touch screen, put a finger on the line of "Sell 70 older cows", a quarter of the way along and well away from its dot. Swipe straight up to scroll.
- Right answer: the page scrolls, and the sale stays on Sep 6. She dragged no dot, and only wanted to see the charts below.
- What it did: the page scrolled, and the sale jumped to Jun 7. With no rain, "Where you end up" went from $229,385 to $293,883. The warning that feed runs out on Nov 1 became "the herd is fed until turnout and the reserve is never grazed". There was no notice, and Undo was off the screen. After a reload the sale was still on Jun 7, and Undo doesn't outlast a reload.
- It happened on all four lanes, scrolling up or down. The same swipe on the Grass chart changed nothing. Given to `stet eval site/src/app.stet`, this ends with "Jun 7" and not "Sep 6":

      tab = open_blank_tab(); tab.add_touch_screen(); tab.resize(390, 800); tab.visit("/"); tab.finger_down("Week to sell 70 older cows", 75, 13); tab.finger_move("Week to sell 70 older cows", 75, -150); tab.finger_up(); tab.texts(css(".lane .tag"))

**2. A double click on a form's button changes the week of the move that's behind it.**

- Input: in a 1920 × 950 window that isn't scrolled, press "Buy hay", and double-click "Add to plan".
- Right answer: 25 tons are added on Aug 2, and the other moves stay where they were.
- What it did: it added them, and also moved "Buy 60 tons of hay" from Jun 7 to Oct 4, and saved that with no notice. The headline then read "You can wait until Jul 5", where it had said Aug 2 with less hay.
- In the form for "Sell 70 older cows", a double click on "Save" moved that sale from Sep 6 to Oct 4, and one on "Cancel" moved it to Sep 27. Undo puts each back, if she notices. It depends on the window, since a lane has to be behind the button.

**3. Saving a sale's form takes back another tab's change to its class or its head.**

- Input: open the form for "Sell 70 older cows". In a second tab, change that move's head to 40, and save. In the first, change only Class, to Cows, and save.
- Right answer: "Sell 40 cows". README.md says that "saving a move's form keeps what another tab did meanwhile, apart from what you changed in the form".
- What it did: "Sell 70 cows", with no notice. Likewise, if the second tab changes Class to Cows and the first changes only the head to 50, the move is "Sell 50 older cows".

### For the owner to decide

These follow README.md, but could hurt.

1. **The marked week can rest on far more hay than the lane shows.** Add "Buy enough hay" on Oct 4. Its lane reads 33 tons with no rain, and the headline reads "Your grass lets you wait all season to sell 70 older cows". Waiting that long takes 106 tons, which shows only once the sale is moved. The chart counts their cost, but she could order 33 tons and wait. The headline credits "your grass" even on a ranch with no pastures. Should it give the hay that it counts on?
2. **"Buy enough hay" ignores the plan's later moves.** On Apr 19 it buys 411 tons for $78,090, though with the sample's other moves, 33 typed tons make the plan safe. The form says that they aren't counted.
3. **It can fall short if you guess that rain grows less than drought.** With growth after rain at 0%, and it as the only move on Apr 19, the herd goes unfed for 40 days with rain soon. The warning says so.
4. **A safe plan can need cash that she doesn't have.** Make it the only move, on Jul 5, with 500 tons to be had for the winter. Cash ends the season at −$84.9k in two futures, and only the Cash chart shows it.
5. **A saved ranch that can't be read is replaced with no question,** by the next entry or file. The page says that it couldn't be read, and the old text stays in the browser's storage, but the page has no way to get it back.
6. **A buy-back price that's edited out of a saved ranch is read as 0.** Without the older cows', no rain ends up $147,000 better, with no notice.

README.md also says that a crash can lose a minute of changes. I killed the browser's main process twice, and lost none. I didn't try its 1,700 largest pastures.

## 2027-01-08, a second review, at 63e63bf

I found two more bugs, both in finishing an entry. Neither loses saved work. The code hasn't changed since the review above, and I didn't repeat its cases.

### What I tried

All of it was on the site that `stet release` writes, in Chromium 156.

- 600 random actions in three sittings: entering numbers, adding, changing, dragging and removing moves, adding, reordering and removing pastures, "Move it", Undo and Redo. After each, the words, fields and charts matched a fresh page with the same saved ranch. Undo and Redo always gave the ranch that they should, and "Move it" never left a warning.
- Going straight from an unfinished entry to a button, to Undo or to "Save to a file". Typing the first week, and picking it.
- Coming back by the Back button, or to a frozen tab, after another tab has saved. Changing a move that's past the season's end, and then lengthening the season.
- Files with Feb 30, 11 months of growth, too many decimals, the same ranch twice, one ranch inside another, and 100,000 open brackets. All were refused.
- 1,800 of the largest pastures. The model stops, as README.md says, and after a reload she can still go back to the sample.
- A herd 20 times as large on a phone 320 pixels wide, a form on a phone held sideways, and the print layout in dark mode. These were emulated.

### Bugs

Each starts from the sample.

**1. After a first week is picked from its calendar, the page goes on giving the old date's answer.**

- Input: press "Move it to Aug 2". Open the pop-up calendar of "First week", and choose May 17, 2027. I chose it with the arrow keys and Enter, which closes the calendar. Then read the headline and point at the charts, without clicking.
- Right answer: "You can wait until Jun 14", with a warning that the herd goes unfed for 26 days if rain comes late. She has finished choosing, and that's the page's own answer for May 17.
- What it did: the field read 05/17/2027, and ten seconds later the page still said "You can wait until Aug 2" and "the herd is fed until turnout and the reserve is never grazed, in all three futures". The charts followed the pointer with the old figures, and nothing said that the date wasn't counted yet. The right answer came only after a click elsewhere.

**2. The first click after typing a number can be ignored.**

- Input: in a 1366 × 768 window, type 136 for the head of Cows. Without pressing Tab or Enter, click the middle of "Buy hay".
- Right answer: the 136 is saved and the form opens, as it does if she presses Tab first, or types 129.
- What it did: it took the 136, and no form opened. A click on the name of the move "Wean early" was lost in the same way. So was one on "Move it to Aug 2", which left the sale on Sep 6.
- All three were lost in windows 1,280, 1,366, 1,400 and 1,536 pixels wide. At 1,920, only "Move it" was.

### For the owner to decide

1. **Shortening the season brings turnout forward, which makes waiting look safer.** Set "Season length" to 26, and the headline reads "Your grass lets you wait all season". Turnout has gone from Apr 17 to Mar 20, 2028, so four weeks of feed aren't counted. With 26 weeks of winter, which keeps Apr 17, she can wait only until Sep 27. The winter's ticket has turnout move in this way, but its date is given only under Winter and above the winter's table. Should it be beside this field, or under the headline?
2. **A click on a move's date changes that date.** Clicking the words "May 10" beside the yearlings' dot moves their sale to May 24, and the last safe week for the older cows goes from Aug 2 to Jul 26. The other three moves shifted by a week or two. She might well click a date in order to edit it. Should that open the form?
3. **Ctrl+Z in a field puts back the number, and not the answer.** Type 100 for the head of Cows, and press Tab and then Ctrl+Z. The field reads 130 again, but the page still has 100, and says "You can wait until Oct 25" with no warning. For 130 it's Aug 2. Like any typing, it counts once she presses Enter or leaves the field, but she may take the undo as done.
4. **The sentence on winter hay can understate the bill.** On the sample it gives $63,080, for 332 tons if rain comes late. With no rain, 311 tons cost $97,499, which only the tables show. README.md says that it goes by tons.
5. **A reload forgets which decision she was weighing.** "You can wait until Jun 28 to make all your sales" comes back as "You can wait until Aug 2 to sell 70 older cows".
