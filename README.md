# Waiting for Rain

In a dry spring, how long can you wait before you sell cattle, wean early or buy hay? This page works that out for a cow-calf ranch, and shows what each further week of waiting costs. You put your moves on a calendar, and it runs that plan through three futures: rain soon, rain late and no rain.

Its answer rests on three words.

- **The reserve** is the grass that you mean to leave standing on each acre, to cover the soil. The grass above it is spare. The reserve is protected if none of it is grazed, and no animal goes unfed, before the grazing season ends.
- **Turnout** is the day next spring when the cows go back to grass. The winter runs from the season's end until then.
- **A plan is safe** if it protects the reserve and feeds the herd until turnout, in all three futures.

## Try it on the sample

The page runs in your browser, with no server behind it. To start it, you need Stet and Node 22.15 or later. Run this in the project's folder, and open the address that it prints:

    stet run --watch

Stet's pages are experimental, and this one has been tried only in Chromium.

It opens on Dry Fork Ranch, whose numbers are invented and aren't advice. Its season begins on Apr 19, and its plan ends with selling 70 older cows on Sep 6, unless it has rained by then. If you see another ranch, choose "Go back to the sample ranch" from the folder at the top right.

1. **Read the headline.** It says "You can wait until Aug 2 to sell 70 older cows." That's the last week in which the sale leaves the plan safe.
2. **Read the warning under it.** It says "As planned, your spare grass and hay run out in the week of Nov 1 if the rain fails." So Sep 6 is too late.
3. **See what waiting gains and loses.** The top chart tries the sale in every week, and compares each with selling on Apr 19. Bars above the line are gains, and those below are losses. The sentence over it says that waiting until Aug 2 "gains $13,843 if rain comes soon, loses $34,821 if rain comes late, and loses $69,550 if the rain fails."
4. **Point at Sep 6 on that chart,** above the sale's dot. The week is shaded because it isn't safe, and the loss if the rain fails has grown to $91,138.
5. **Press "Move it to Aug 2".** The dot moves, and the warning gives way to "As planned, the herd is fed until turnout and the reserve is never grazed, in all three futures." In the table "How the season adds up", "Where you end up" with no rain rises from $229,385 to $250,973.

## Use it for your ranch

Type your own numbers over the sample's: the herd, the pastures, the hay, and your guesses at rain, growth, prices and the winter. Every number that the model uses is a field there.

Add your moves under "Your plan". Drag a dot to another week, or use the arrow keys, and press a move's name to change or remove it. When you buy hay, tick "Buy just enough" to have the tons worked out for you. The menu over the top chart chooses the decision to weigh, which is one move or all your sales. Point at any chart to read that week in all of them, and see the tables at the bottom for the figures behind them.

Before you rely on an answer, know its limits.

- **Shortening the season brings turnout forward, which can make waiting look safer.** With a "Season length" of 26 weeks, the sample can wait all season, but only because turnout has gone from Apr 17 to Mar 20, 2028. Give it 26 "Weeks of winter" to put turnout back, and it can wait only until Sep 27.
- **A safe plan can need cash that you don't have.** "Safe" is only about feed, and cash may go below zero with no warning. Look at the Cash chart, and remember that it ends before the winter's hay and upkeep are paid for.
- **The model leaves out** calving, deaths, wasted hay, interest and tax. Unfed cattle keep their weight, since the price of missing feed stands in for that.

## What's proved, and what's only tested

A rule that's proved holds for every ranch and plan that the model finishes running. One that's tested has been tried on examples.

It's proved that feed balances every week, that sold animals stop eating and are paid for exactly once, that moving a decision never changes the weeks before it, and that the marked week is the last safe one. [The finer rules](#the-finer-rules) give these in full, with all the others that are proved.

Those proofs are about the figures that the model works out, and stop where the page draws them. These things are only tested:

- **The proofs take four things as given:** how much grass grows and weathers, what one animal eats, what the prices are, and which moves make up the decision that's weighed. The first three are compared with a second, plain model on generated ranches. So are the order in which pastures are grazed, the tons of "Buy enough hay" and the winter.
- **The page hands the model your ranch and plan, and draws, saves and undoes what it should.** That includes which decision is weighed, what each lane of the calendar says became of its move, the notes under the headline, the figures for "One more week", and opening a ranch that was saved before the page had a winter. These tests mostly use a small ranch whose figures were worked out by hand.
- **Fields, clicks, drags and reloads work as the finer rules say.** Touch is emulated, and dates are picked with the keys in Chromium's calendar. Coming back to your place is tried in the windows of a phone, a tablet and a laptop.
- **The page fits.** No topic of the assumptions scrolls sideways, and its fields and units are whole, with room for a focus ring. Each chart's labels stay inside it and clear of one another, in windows 360 and 1,280 pixels wide.
- **The model finishes with no overflow.** It's tried on generated ranches, and on 100 pastures with the largest numbers that the fields take. There's no limit on pastures, and a file with about 1,700 of a million acres each, with every field at its largest, opens and then stops the model.

Two things are checked as the page runs. A sum that overflowed would stop the model, and never give a wrong figure. An entry, a file or a saved ranch is refused if a number is outside its field's range, or if two moves or pastures share an id.

## The finer rules

A rule is proved only where it says so, or where it's in a list that does.

### The season

A week begins with its moves, and weaning comes before selling. Then the grass grows, and then the herd eats, a pasture at a time. The charts show the end of each week. Feed that's missing is shown as unfed days, rounded up.

These are proved:

- **Each week does just what the calendar says.** The season opens with the herd, grass, hay and cash that you entered. A week sells the head that its moves ask for, or all that are left. It buys the tons that you typed in and any that "Buy enough hay" adds, all at that week's price. Calves are weaned by a move or in the usual week, and no sooner.
- **Feed balances every week.** The herd eats the spare grass, then the hay, and then the reserve, each only when the one before is gone. The rest of its need is missing, and there are unfed days exactly when some is. The grass in all the pastures together, and the stack, change by just what grew, weathered, was bought and was eaten.
- **Rain changes nothing until it comes.** Before the week that you gave for its rain, a future has the same figures as the one with no rain. From that week on, moves are called off unless you said otherwise.
- **Moving a decision never changes the weeks before it.** Every figure is the same in each week that's before both its old date and its new one.

### Sales

These are proved:

- **Sold animals stop eating.** A week's need and its upkeep are worked out from just the animals that are left after its sales.
- **Sold animals are paid for exactly once.** Each class ends the season with its starting count less its sales. A week's takings are the head that left at that week's prices, and the closing cash has each week's takings once. No price is below zero.
- **Cows that are sold before weaning take their share of the nursing calves.** The calves that have left with cows so far are the nursing calves at the start, times the cows sold so far, over the cows at the start, rounded down. Both classes of cow count, and the count starts afresh from the herd that's left after a week in which a move sells calves on their own. So until then, or weaning, the same cows take the same number of calves however their sales are split up. Before weaning, no sale adds to the calves that have no cow.

That share is why the top chart jumps at the week of weaning. A sale pays for the animals' weight as its week begins.

### The reserve

Each pasture has its own reserve, since grass in one doesn't cover the soil in another. One that starts under it is rested, and may still be under it when a safe season ends. The others don't make up the difference. The page names these short pastures under the headline, or the first three and a count of the rest, and gives the tons that they're short there and on the Grass chart.

It's proved that the short pastures are just those that have acres and start under their reserve. It's also proved that a season that protects the reserve has no unfed day, that no short pasture ends a week of it with less than it started with, and that no other ends one under its reserve. The tons, and the notes that give them, are only tested.

### "Buy enough hay"

This is a purchase with "Buy just enough" ticked. It buys the fewest whole tons that would carry the herd from its week to the season's end, with no reserve grazed and no unfed day. The winter has its own purchase.

In each future, the model takes the herd that's left after that week's other moves, and runs it forward with its gain and the usual weaning, while the grass grows and weathers. It adds up what the spare grass doesn't cover in each week, takes off the stack and that week's other purchases, and rounds up to a ton.

It doesn't count on rain or moves that come after its week. Until a future's rain has come, it expects the grass that grows with no rain. It leaves out later moves, or moving one of those would change the weeks before it. So a later rain, sale or purchase can leave hay over. If you guess that rain grows less than drought does, later rain can make the hay run out. It's only tested that a later move can't.

If a week has two of them, the first in the plan that isn't called off does the buying, and the other reads "none needed". Such a move keeps no tons of its own, so if you untick its box later, you type them in.

These are proved:

- **If no move or rain comes after its week,** its tons protect the reserve from then to the season's end, and any fewer wouldn't. If it buys any, less than a ton is left for the winter.
- **Typing in a future's tons gives that future the same season,** week for week, up to the million tons that the field takes. The winter and your result are worked out from that season.
- **If waiting takes more tons than the plan now buys in any future, one is named,** and otherwise none is. That can happen because the tons are worked out afresh for each week that's tried. The future that's named has the largest increase, or is the driest of those that tie. Its two figures are the sums of those moves' lanes, as planned and once the decision is moved.

A sentence under the headline gives those two figures for the marked week. That, and the tons that each lane shows, are only tested.

### The winter

No move is made in winter, and nothing grows or weathers. The charts and the calendar end with the season.

These are proved:

- **Only the cows, older cows and bulls that are left are wintered.** Each eats what it did in the season's last week, with nothing for milk, and costs its upkeep every week.
- **Feed balances every week of the winter.** The herd eats your percentage of all the spare grass that's left, rounded down to a pound, and then hay, and never the reserve. The rest is missing, and gives unfed days. Each pound of spare grass and hay is either eaten or left at turnout, and none is both.
- **Winter hay is the fewest whole tons that feed the herd until turnout, or the most that you can get** if that's less. Hay that your moves buy doesn't count against that limit. It's bought as the season ends, at that future's price in the last week. The herd goes hungry only once all of it is bought and eaten, and if you buy any, less than a ton is left. The winter hay under the headline is for the future that buys the most tons, or the driest if they tie.
- **No winter field changes any week of the season.** With 0 weeks, the winter costs nothing, leaves the season's hay and spare grass as they were, and makes no plan unsafe.

With 0 weeks, the winter's two lines read $0, and its table isn't shown. A ranch that was saved before the page had a winter opens with 0 weeks, 80% and 350 tons, and so with the same figures, from the browser or a file. Once winter is counted, the stack should include any hay that you're keeping for it.

### The answer

These are proved:

- **A plan's result** is its cash, plus the calves and yearlings that are left, and the hay and spare grass that are left at turnout, whether or not that grass could be grazed. Taken from that are the winter's hay and upkeep, the cost of buying back at turnout each cow and bull that was sold, once and at that future's price, and a price for each ton of reserve that was grazed, or of feed that was missing in the season or the winter. Each line is rounded to the dollar, and before rounding, the season's four cash lines come to the closing cash.
- **The calves and yearlings that you keep** are valued at their weight when the last week ends, at that week's price level, less the cost of selling.
- **Each column of the top chart is the whole plan with the decision in that week.** Its gain in a future is that plan's result, less the result of acting in the first week. It counts as safe just when that plan is. It's unsafe only because of the winter just when the reserve is protected in all three futures, and a winter has feed missing.
- **The marked week is the last safe one.** Moving the decision to it makes the plan safe, and moving it to any later week of the season doesn't. If no week is marked, none does. An earlier week can still be unsafe, and is then shaded.
- **The warning about your plan** counts every week until turnout. It starts with the future that has the most reserve grazed and feed missing, or the driest if they tie. For each future that it names, it gives the first week in which the hay and the spare grass that can be grazed aren't enough, and the unfed days. No future runs short sooner than it says or goes unfed for longer, and if there's no warning, none runs short.

Most of the gain from waiting comes from the moves that rain calls off. But rain can also call off one that was needed, so the warning doesn't always start with no rain. It goes on to name any other future that runs short sooner, or leaves the herd unfed for longer.

When a week is unsafe only because of the winter, the page says so as you point at it. It also says so under the headline, if that week follows the last safe one or if no week is safe.

A date gives its year only if it's both after the season's last week and in a later year than its first.

### Entering your numbers

- **What you type counts when you press Enter or leave its field.** A number that you step with an arrow key counts at once, and so does a first week that you pick from its calendar. No date that typing passes through is saved, and a first week is one step to undo however it's entered.
- **A click, a tap, or a drag of a dot or a pasture leaves the field,** even with a finger. The entry is saved first, and a click then does what it would have done after Tab. Scrolling, or pointing along a chart, doesn't leave the field.
- **A number or a first week that's refused is put back** however you leave its field, and the page says why, once. A number that's left blank is put back with no message.
- **A reload or the Back button comes back to where you were reading.** A number that you were still typing is saved as the page goes. If it's refused, the reloaded page shows the old number, with no message.
- **Odd guesses are accepted, with a note beside their fields.** Rain soon may come after rain late. There may be more calves than cows, and those that have no cow need neither milk nor a ration until weaning.

### Changing your plan

- **A lane changes its move's week only when you drag its dot sideways, or use the keys on it.** A swipe up or down only scrolls. A press of a key is one step to undo, and so is a drag, unless the move ends in the week where it began. If the browser takes over a drag, as it does to scroll, the move goes back.
- **A double click on a form's button does just what one click does.**
- **A move's form saves only the fields that you changed in it.** The tons and "Buy just enough" count as one field, since a move can't have both. If another tab changed the same field, the later save stands, and if it removed the move, saving adds it again. It's proved that an edit gives the changed fields your values, and leaves the others as they are by then. That the form hands over what it opened with and what you entered, for the right move, is only tested.

### Keeping your ranch

- **Your ranch is kept in the browser, and can be saved to a file.** Changes can be undone, until you reload or change it in another tab. A browser that crashes can lose about the last minute of them.
- **A file or the sample replaces your ranch only after you've said yes,** since the browser keeps just one. It's proved that the code for replacing it runs only after a yes, or after a check finds just the untouched sample. That check is only tested. A saved ranch that can't be read counts as the sample, so you aren't asked.
- **A form that's left open doesn't change a ranch that has replaced its own,** and says why. It's proved that a move's form, and the question before your ranch is replaced, act only after a check has passed. That the check tells their ranch from the next is only tested.
- **A file that's edited by hand** can have a move of 0 head or tons. If it leaves out a buy-back price or a value of gain, that's read as 0.

## The code

    stet test       # runs the tests
    stet prove      # proves the claims
    stet release    # writes the site to site/dist

| In site/src | What's there |
|-|-|
| model/ | The rules, which have no vars or views. Start at week.stet, season.stet, winter.stet and waiting.stet. |
| model/reserve.stet, warning.stet, short_pastures.stet | What protects the reserve, the warning about a plan, and the pastures that start under their reserve. |
| model/enough_hay.stet, hay_for_waiting.stet | The tons that "Buy enough hay" buys, and how many more it takes to wait. |
| model/proofs/ | The proofs about a whole season: the calendar, sales, the past and "Buy enough hay". Any other claim is beside its code. |
| app.stet | The page, and the claims about replacing a ranch. |
| store.stet, results.stet | What's saved, and what's worked out from it. |
| views/ | The headline, the charts, the calendar, its forms and the tables. |
| words.stet, drawing.stet | How figures are written, and the geometry of the charts. |
| settings/ | The fields for the assumptions, with a file for each topic. |
| settings/entry.stet | When an entry counts. Read its head before you change a field. |
| settings/first_week.stet, date_box.stet | The field for the first week, and how it tells a pick from typing. |
| double_click.stet | What keeps a double click on a form's button from reaching the page behind. |
| settings/first_week.tests | The tests of the first week. Close Chromium's calendar only with its `close_calendar`, which waits for the browser to tell the page. It takes a picture to do that, so a run leaves one in tmp/screenshots. |
| helpers.tests, model/small_ranch.tests | What the tests share. The tests themselves are beside the code that they check. |
| model/plain_model.tests | The second, plain model. Like the spec functions, it's kept apart from the code that it checks, however alike they look. |

The page uses Stet's look, data_table, sortable, undo, uploads, icons, dialog, tabs, menus, toasts, tooltips and shortcuts. Stet has no part for charts here, so those are plain SVG. Two parts that might have fitted were left out. data_table's grid starts an edit only on a key or a double click, and these small tables are easier with a field showing in every cell. extra/panes fills a fixed box, but this page scrolls, and its side panel moves below the charts on a narrow screen.
