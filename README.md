# Waiting for Rain

A drought model for a cow-calf ranch. It shows what each further week of waiting costs before you sell cattle, wean early or buy hay, in three futures: rain soon, rain late and no rain. It runs in the browser, with no server.

    stet run --watch    # serves the page, and prints its address
    stet test           # runs the tests
    stet prove          # proves the claims
    stet release        # writes the site to site/dist

It's written in Stet, whose pages are experimental. This one has been tried only in Chromium.

## Using it

1. **Enter your ranch** over the sample: the herd, the pastures, the hay, and your guesses at rain, growth, prices and the winter. Every number that the model uses is a field there. The sample's are invented, and aren't advice.
2. **Place moves on the calendar.** Drag a dot to another week, or use the arrow keys. Press a move's name to change or remove it. When you buy hay, tick "Buy just enough" to have the tons worked out for you.
3. **Read the top chart.** It reruns the whole plan with one move, or all your sales, in each week of the season. Bars above the line are what waiting until then gains, and those below are what it loses. Weeks that aren't safe are shaded, and the last safe one is marked.
4. **Point at any chart** to read that week in all of them. The tables at the bottom have the figures behind them.

Your ranch is kept in the browser, and can be saved to a file. The browser keeps just one, so the page asks before a file or the sample takes its place. Changes can be undone, until you reload or change it in another tab. A browser that crashes can lose about the last minute of them.

A lane changes its move's week only when you drag its dot sideways, or use the keys on it. A swipe up or down only scrolls, and a double click on a form's button does just what one click does. A drag is one step to undo, or none if the move ends in the week where it began. If the browser takes over a drag, as it does to scroll, the move goes back.

A first week that you pick from its calendar counts at once. One that you type counts when you press Enter or leave the field. Either is one step to undo. A click that comes straight after an entry saves the entry first, and then does what it would have done after Tab.

A number or a first week that's refused is put back however you leave its field, and the page says why, once. A number that's left blank is put back with no message. Dragging a dot or a pasture leaves the field too, even with a finger. Scrolling, or pointing along a chart, doesn't.

A reload or the Back button comes back to where you were reading. A number that you were still typing is saved as the page goes. If it's one that's refused, the reloaded page shows the old number, with no message.

A move's form saves only the fields that you changed in it. If another tab changed the same field, the later save stands. The tons and "Buy just enough" count as one field, since a move can't have both. If another ranch takes the place of yours while a form is open, that form changes nothing, and says why. A date gives its year only if it's both after the season's last week and in a later year than its first.

## How the model works

The brief left these open.

- **A week** begins with its moves, and weaning comes before selling. Then the grass grows, and then the herd eats. The charts show the end of each week.
- **The herd eats** the grass above the reserve, a pasture at a time, then the hay, then the reserve. What's still missing is shown as unfed days, rounded up.
- **The reserve is protected** if none of it is grazed and no animal goes unfed before the season ends.
- **A plan is safe** if the reserve is protected and the herd is fed until turnout, in all three futures. A week is unsafe only because of the winter if the reserve is protected in all three, and the herd then goes unfed in one or more. The page says so when you point at it, and under the headline if it follows the last safe week, or if no week is safe.
- **Each pasture has its own reserve,** since grass in one doesn't cover the soil in another. One that starts under it is rested, and may still be under it when a safe season ends. The others don't make up the difference. The page names such pastures under the headline, or the first three and a count of the rest, and gives the tons that they're short there and on the Grass chart.
- **The warning about your plan** counts every week until turnout. It names the future with the most reserve grazed and feed missing, or the driest if they tie. That isn't always the one with no rain, since rain can call off a move that was needed. It goes on to name any other future that runs short sooner, or leaves the herd unfed for longer.
- **A move is called off** if the rain has come by its week, unless you say otherwise. That's where most of the gain from waiting comes from.
- **A sale** takes no more than are left. Cows that are sold before weaning take their share of the calves, so the top chart jumps at the week of weaning.
- **The calves' share is a running count.** Those that have left with cows so far are the nursing calves at the start, times the cows sold so far, over the cows at the start, rounded down. Both classes of cow count. After a week in which a move sells calves on their own, the count starts afresh from the herd that's left.
- **"Buy enough hay"** is a purchase with "Buy just enough" ticked. It buys the fewest whole tons that would carry the herd from its week to the season's end, with no reserve grazed and no unfed day. In each future, the model takes the herd that's left after that week's other moves, and runs it forward with its gain and the usual weaning, while the grass grows and weathers. It adds up what the spare grass doesn't cover in each week, takes off the stack and that week's other purchases, and rounds up to a ton. Those tons are then bought just as if you had typed them in. The winter has its own purchase.
- **It doesn't count on rain or moves that come after its week.** Until a future's rain has come, it expects the grass that grows with no rain. It leaves out the moves of later weeks too, or moving one of those would change the weeks before it. So a later rain, sale or purchase can leave hay over, and if you guess that rain grows less than drought does, the hay can fall short.
- **Waiting can take more of it than the calendar shows.** The page adds up the tons of all such moves with the decision in the marked week, and again as planned. If any future buys more, a sentence under the headline gives both figures for the one with the largest increase, or the driest if they tie.
- **If a week has two of them,** the first in the plan that isn't called off does the buying, and the other reads "none needed". Such a move keeps no tons of its own, so if you untick its box later, you type them in.
- **The winter** runs from the season's end until turnout, and no move is made in it. The cows, older cows and bulls that are left each eat what they did in the season's last week, with nothing for milk, and cost their upkeep. Calves and yearlings aren't wintered. The charts and the calendar end with the season, and no winter field changes the season's feed, head or cash.
- **In winter the herd eats** your percentage of all the spare grass that's left, rounded down to a pound, and then hay. Nothing grows or weathers, and the reserve is never grazed. What's still missing gives unfed days.
- **Winter hay** is bought as the season ends, at that future's price in the last week. It's the fewest whole tons that feed the herd until turnout, or the most that you can get if that's less. Hay that your moves buy doesn't count against that limit. The sentence under the headline gives the future that buys the most tons, or the driest if they tie.
- **With 0 weeks, winter isn't counted.** Its two lines read $0, and its table isn't shown. A ranch that was saved before the page had a winter opens with 0 weeks, 80% and 350 tons. Once winter is counted, the stack should include any hay that you're keeping for it.
- **A season's result** is its cash, plus the calves and yearlings that are left, and the hay and spare grass that are left at turnout, whether or not that grass could be grazed. Taken from that are the winter's hay and upkeep, the cost of buying back at turnout every cow and bull that was sold, and a price for each ton of reserve that was grazed, or of feed that was missing in the season or the winter. Waiting is measured against acting in the first week.
- **The calves and yearlings that you keep** are valued at their weight when the last week ends, at that week's price level, less the cost of selling. A sale pays for their weight as its week begins.
- **Odd guesses are accepted, with a note beside their fields.** Rain soon may come after rain late. There may be more calves than cows, and those that have no cow need neither milk nor a ration until weaning.
- **There's no limit on pastures.** A file with about 1,700 of a million acres each, with every field at its largest, opens and then stops the model.
- **Left out** are calving, deaths, wasted hay, interest and tax. Cash may go below zero, and unfed cattle keep their weight, since the price of missing feed stands in for that.

## What's proved

These hold for every ranch and plan that the model finishes running. They're about the figures that the model works out, and stop where the page draws them. They take four things as given, which are only tested: how much grass grows and weathers, what one animal eats, what the prices are, and which moves make up the decision in the top chart.

- **Feed balances every week of the season.** What the herd needs equals the grass, hay and reserve that it ate, plus what was missing. The grass in all the pastures together, and the stack, change by just what grew, weathered, was bought and was eaten. Hay is fed only when the spare grass is gone, and the reserve only when the hay is too. Feed is missing only when nothing is left, and there are unfed days exactly when some is missing.
- **Sold animals stop eating.** A week's need and its upkeep are worked out from just the animals that are left after its sales.
- **Sold animals are paid for exactly once.** Each class ends the season with its starting count less its sales. A week's takings are the head that left at that week's prices, and the closing cash has each week's takings once. No price is below zero.
- **Moving a decision never changes the weeks before it.** Every figure is the same in each week that's before both its old date and its new one.
- **Each week does just what the calendar says.** The season opens with the herd, grass, hay and cash that you entered. A week sells the head that its moves ask for, or all that are left. It buys the tons that you typed in and any that "Buy enough hay" adds, all at that week's price. Calves are weaned by a move or in the usual week, and no sooner.
- **Rain changes nothing until it comes.** Before the week that you gave for its rain, a future has the same figures as the one with no rain. From that week on, moves are called off unless you said otherwise.
- **"Buy enough hay" buys the fewest whole tons that will do, if no move or rain comes after its week.** Those tons then protect the reserve from that week to the season's end, and any fewer wouldn't. If it buys any, less than a ton is left for the winter. A later move can leave more over, and it's only tested that one can't make the hay run out. Later rain can make it run out, if you guess that rain grows less than drought.
- **Typing in a future's tons gives that future the same season,** week for week, up to the million tons that the field takes. The winter and your result are worked out from that season. That the calendar shows those tons is only tested.
- **Cows that are sold before weaning take their share of the nursing calves,** by the running count above. So while no calves are weaned or sold on their own, the same cows take the same number of calves, however their sales are split up. Before weaning, no sale adds to the calves that have no cow.
- **Feed balances every week of the winter.** The need is that of just the cows and bulls that are left, at their appetites in the season's last week. It's met from your percentage of the spare grass, then from hay, and never from the reserve, and the rest is missing. Each pound of spare grass and hay is either eaten or left at turnout, and none is both.
- **Winter hay is the fewest whole tons that will do, or the most that you can get,** at the last week's price. The herd goes hungry in winter only once all of that is bought and eaten, and if you buy any, less than a ton is left. Upkeep is paid for each head wintered and each week. The winter hay under the headline is for the future that buys the most, or the driest if they tie.
- **No winter field changes any week of the season.** With 0 weeks, the winter costs nothing, leaves the season's hay and spare grass as they were, and makes no plan unsafe.
- **The marked week is the last safe one.** Moving the decision to it protects the reserve and feeds the herd until turnout in all three futures, and moving it to any later week of the season doesn't. If no week is marked, none does. An earlier week can still be unsafe, and is then shaded. "Buy enough hay" is worked out afresh for each week that's tried, so waiting until the marked week can take more tons than the calendar now shows.
- **If waiting takes more tons from "Buy enough hay" in any future, one is named,** and otherwise none is. It's the one with the largest increase, or the driest if they tie. Its two figures are the sums of those moves' lanes, as planned and once the decision is moved. What each lane says, and that the sentence gives these figures for the marked week, are only tested.
- **In a season that protects the reserve, the herd has no unfed day,** and no pasture ends a week under its reserve, or under what it started with if that was less.
- **The pastures that count as short** are just those that have acres and start under their reserve. In a protected season, no other ends a week under its own. The tons that they're short, and the notes that tell you, are only tested.
- **Each column of the top chart is the plan with the decision in that week.** It counts as safe just when that plan protects the reserve and feeds the herd until turnout in all three futures. The winter alone is blamed just when the reserve is protected in all three, and a winter has feed missing. Its gain in a future is that plan's result, less the result of acting in the first week.
- **A season's result is the sum that's described above,** with each line rounded to the dollar, and the calves and yearlings valued at their weight when the season ends. Before rounding, the season's four cash lines come to the closing cash, and each cow and bull that was sold is bought back once, at that future's price.
- **The warning about your plan** counts the weeks until turnout, and starts with the future that's furthest short. For each future that it names, it gives the first week in which the hay and the spare grass that can be grazed aren't enough, and the unfed days. No future runs short sooner than it says or goes unfed for longer, and if there's no warning, none runs short.

Three rules about the page itself are proved in part.

- **A file or the sample replaces your ranch only after you've said yes.** It's proved that the code for replacing it runs only after a yes, or after a check finds just the untouched sample. That check is only tested. A saved ranch that can't be read counts as the sample, so you aren't asked.
- **A move's form saves only the fields that you changed in it.** It's proved that an edit gives those fields your values, and leaves the move's others as they are by then. That the form hands over what it opened with and what you entered, for the right move, is only tested. If another tab has removed the move, saving adds it again.
- **A form that's left open doesn't change a ranch that has replaced its own.** It's proved that a move's form, and the question before your ranch is replaced, act only after a check has passed. That the check tells their ranch from the next is only tested.

## What's only tested

- The growth and price curves, weathering, one animal's appetite, and the order in which pastures are grazed. These, the tons of "Buy enough hay" and the winter are compared with a second, plain model on generated ranches, in site/src/model/plain_model.tests.
- Which decision is weighed, which moves it covers, and what each lane of the calendar says became of its move, including which of two in a week buys enough hay.
- That the model finishes with no overflow. It's tried on generated ranches, and on 100 pastures with the largest numbers that the fields take.
- That a ranch that was saved before the page had a winter opens with the same figures, from the browser or a file.
- That nothing but a sideways drag of its dot, or the keys, shifts a move along its lane, and that a double click on a form's button acts once. Touch is emulated.
- That a first week counts once it's picked, and that no date that typing passes through is saved. The tests pick with the keys, in Chromium's calendar.
- That a click or a tap straight after an entry, good or bad, does what it would after Tab.
- That a refused number is put back with its reason, however its field is left.
- That a reload or the Back button comes back to the same place, on a phone, a tablet and a laptop.
- That no topic of the assumptions scrolls sideways, and that its fields and units are whole, with room for a focus ring.
- That each chart's labels stay inside it and clear of one another, in windows 360 and 1,280 pixels wide.
- That the page hands the model your ranch and plan, and all that it draws, saves and undoes, including the figures for "One more week". The page tests mostly use a small ranch whose figures were worked out by hand, in site/src/model/small_ranch.tests.

## What's checked as it runs

- Each number is in its field's range, and no two moves or pastures share an id. An entry, a file or a saved ranch that breaks this is refused. A file that's edited by hand can still have a move of 0 head or tons. If it leaves out a buy-back price or a value of gain, that's read as 0.
- No sum overflows. One that did would stop the model, and never give a wrong figure.

## The code

| In site/src | |
|-|-|
| model/ | The rules, which have no vars or views. Start at week.stet, season.stet, enough_hay.stet, winter.stet and waiting.stet |
| store.stet, results.stet | What's saved, and what's worked out from it |
| presses.stet | Keeps a click to what it was aimed at, when the page changes under it, and ends an entry that you've moved on from |
| views/ | The charts, the calendar and the tables |
| settings/ | The fields for the assumptions |

The page uses Stet's look, data_table, sortable, undo, uploads, icons, dialog, tabs, menus, toasts, tooltips and shortcuts. Stet has no part for charts here, so those are plain SVG. Two parts that might have fitted were left out. data_table's grid starts an edit only on a key or a double click, and these small tables are easier with a field showing in every cell. extra/panes fills a fixed box, but this page scrolls, and its side panel moves below the charts on a narrow screen.
