# Waiting for Rain

A drought model for a cow-calf ranch. It shows what each further week of waiting costs before you sell cattle, wean early or buy hay, in three futures: rain soon, rain late and no rain. It runs in the browser, with no server.

    stet run --watch    # serves the page, and prints its address
    stet test           # runs the tests
    stet prove          # proves the claims
    stet release        # writes the site to site/dist

It's written in Stet, whose pages are experimental. This one has been tried only in Chromium.

## Using it

1. **Enter your ranch** over the sample: the herd, the pastures, the hay, and your guesses at rain, growth and prices. Every number that the model uses is a field there. The sample's are invented, and aren't advice.
2. **Place moves on the calendar.** Drag a dot to another week, or use the arrow keys. Press a move's name to change or remove it.
3. **Read the top chart.** It reruns the whole plan with one move, or all your sales, in each week of the season. Bars above the line are what waiting until then gains, and those below are what it loses. Weeks that don't protect the reserve in all three futures are shaded, and the last one that does is marked.
4. **Point at any chart** to read that week in all of them. The tables at the bottom have the figures behind them.

Your ranch is kept in the browser, and can be saved to a file. Changes can be undone, until you reload or change it in another tab.

## How the model works

The brief left these open.

- **A week** begins with its moves, and weaning comes before selling. Then the grass grows, and then the herd eats. The charts show the end of each week.
- **The herd eats** the grass above the reserve, a pasture at a time, then the hay, then the reserve. What's still missing is shown as unfed days, rounded up.
- **The reserve is protected** if none of it is grazed and no animal goes unfed before the season ends. A pasture that starts under its reserve is rested, and doesn't count against you.
- **A move is called off** if the rain has come by its week, unless you say otherwise. That's where most of the gain from waiting comes from.
- **A sale** takes no more than are left. Cows that are sold before weaning take their share of the calves, so the top chart jumps at the week of weaning.
- **A season's result** is its cash, plus the calves, yearlings, hay and spare grass that are left. Taken from that are the cost of buying back every cow and bull that was sold, and a price for each ton of reserve that was grazed or feed that was missing. Waiting is measured against acting in the first week.
- **Left out** are the winter after the season, calving, deaths, wasted hay, interest and tax. Cash may go below zero, and unfed cattle keep their weight, since the price of missing feed stands in for that.

## What's proved

These hold for every ranch and plan that the model finishes running. That it does finish, with no overflow, is only tested, on the largest numbers that the fields take.

- **Feed balances every week.** What the herd needs equals the grass, hay and reserve that it ate, plus what was missing. The pastures and the stack change by just what grew, was bought and was eaten. Feed is missing only when both are empty, and there are unfed days exactly when some is missing.
- **Sold animals stop eating.** A week's need is worked out from just the animals that are left after its sales.
- **Sold animals are paid for exactly once.** Each class ends the season with its starting count less its sales. A week's takings are the head that left at that week's prices, and the closing cash has each week's takings once.
- **Moving a decision never changes the weeks before it.** Every figure is the same in each week that's before both its old date and its new one.
- **The last safe week is the last of the reruns that are safe in all three futures.** The test that a rerun has to pass accepts just the seasons that graze no reserve and miss no feed, and a week that grazes no reserve takes none from any pasture.

## What's only tested

- The growth and price curves, one animal's appetite, the number of nursing calves, the costs, and the season's result in dollars, buying back included.
- Turning the ranch into its opening stocks, and the calendar into each week's orders, which includes calling a move off.
- That each column of the top chart comes from the right rerun, and is put to that test of safety.
- All that the page draws, saves and undoes. The page tests mostly use a small ranch whose figures were worked out by hand, in site/src/model/small_ranch.tests.

## The code

| In site/src | |
|-|-|
| model/ | The rules, which have no vars or views. Start at week.stet, season.stet and waiting.stet |
| store.stet, results.stet | What's saved, and what's worked out from it |
| views/ | The charts, the calendar and the tables |
| settings/ | The fields for the assumptions |

The page uses Stet's look, data_table, sortable, undo, uploads, icons, dialog, tabs, menus, toasts, tooltips and shortcuts. Stet has no part for charts here, so those are plain SVG. Two parts that might have fitted were left out. data_table's grid starts an edit only on a key or a double click, and these small tables are easier with a field showing in every cell. extra/panes fills a fixed box, but this page scrolls, and its side panel moves below the charts on a narrow screen.
