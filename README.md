# The Sinking Treasury

A one-button game on a 2D canvas. Duke Osric keeps his gold on an island that floats, and a balloon circles overhead with the taxes. Pile up all that you can before the sea reaches a cottage door.

- **Hold Space, or press anywhere,** to pour where the chute points. Z takes back a slip of the finger, once a year. P pauses and M mutes.
- Gold sinks its own side and lifts the other. Each cottage's tag gives its door's height above the sea, or says "Flooded".
- Heaps slide downhill. Coins that reach the water are lost, and have to be paid again. All water at sea level is the sea, a cut-off lagoon too.
- The first year demands 1,000 coins, and each year 500 more. You have 15 seconds, and then the duke all but stops the chute and pours the rest himself.
- From the second year on, the lowest cottager offers a bargain: load that side, and win a balloon that lifts it.
- The first wet door ends the reign. The final map shows the gold and every year's shore, and can be saved as a picture. Each cottage's label goes in the nearest clear place, with a line to the cottage unless it's right against it.

There are three isles, and the browser remembers your best fortune on each. Not every door can be the first to flood: on Miser's Cove, the Chandler's or the Pilot's goes under before the Salter's. The clock waits for your first pour, and stops if you leave the window.

From the first pour until the flood, choosing any isle first asks whether to give up the reign, and no time passes while it asks. "Give it up" works only after three quarters of a second without a tap, and never for a key that's being held. Only a reign that ends in a flood can set a best. A reload drops an unfinished one.

Heaps aren't drawn to the ground's scale. In the scene they're a third taller, and stop growing at about 600 coins. On the map, all heaps of 280 coins or more look alike.

Wherever gold stands in front of the waterline, the line shows through it as blue dashes, all reign long. A flooded door shows through too. If there's gold by that door, the dashes also cross its step, over the cottage and its owner.

## Presses and keys

- **After a flood.** The buttons beside the final map are dimmed, and do nothing, until your last tap or click anywhere on the page is a second and a half old. That's counted from when you lift, and time before the map appears counts. Once they're ready they stay ready. So taps that are slower than a second and a half can still leave the map.
- **Double taps.** For half a second after you tap or click "Carry on", or outside the rules, or on any button that begins a reign, a finger or the mouse pours nothing. One that's still down then pours from then on. Keys never wait, and nor does a finger after a key has started the play.
- **Space.** Once Tab has reached "Rules & isles", "Pause", "Mute" or "Take back", Space presses that button and pours nothing. After a click or a tap, or once the rules have closed, Space pours again wherever the focus is.
- **Two limits.** A tap on "Take back" may be missed if it begins while another finger is down. The letter keys need a Latin layout, with no Shift or Ctrl.

## Bargains

- **The offer.** As each year from the second begins, the cottager whose door is lowest, by exact height, offers a bargain, and stays the same all year. In a tie, it's the first clockwise from north. The price is three tenths of the year's deposit.
- **The field** is every plot whose middle is within 30 degrees of the line from the keep through that door, edges included, however far out. Its gain is the coins that lie in it now, less those that lay there as the year began. The page shows a gain below 0 as 0, but the shortfall still has to be made up.
- **Winning.** The first tick that ends with the gain at or above the price wins. The tick that pays the deposit counts, and so does the last of the 15 seconds. Otherwise the bargain lapses then, at no cost. Nothing is won while overdue, during a feast, or on the tick of a flood. The coins stay where they lie, and count toward the deposit and the fortune.
- **The balloon** stays on that cottage for the rest of the reign, and a cottage may win several. From the next tick, it lifts as much as the price in coins would weigh on the doorstep. That raises its own side and lowers the far one, which can flood.
- **On the page.** While a bargain is open, its field is tinted and edged in violet. The edges are straight lines over the ground, so a coin that's aimed right at one may land on either side. A card under the accounts names the cottager and shows the gain. It then tells of the win or the lapse until the next year, and a flood makes an open bargain lapse. On a narrow phone, the card takes the title's place.
- **The record.** On the final map, a cottage's label has its balloons' total lift. The ledger gives each year's winner and lift, or a dash.

## Taking back a pour

- **What can be taken back.** A pour is an unbroken run of ticks in which you let coins out, and there are 30 ticks in a second. Once a year, Z or the "Take back" button takes back your last one, if it ran for 30 ticks at most and won no balloon. Unused turns don't carry over.
- **When.** The chance lasts from when you let go until 60 more ticks have passed. Paying the deposit, falling overdue or a flood ends it sooner, and a pause keeps it for when you carry on. At any other time Z does nothing, and doesn't use up the turn.
- **What happens.** The coins leave the island, the fortune and "Poured" at once, and are owed again. The bargain's gain follows, and the island answers at its usual pace. The clock and the chute don't go back, even for a reign's first pour.
- **Coins that have slid** come back from wherever they now lie. A pour's coins count as the top of each heap, so they're the first to slip off it. No older coin is taken, or put back where it was.
- **Coins that the sea has taken** stay lost, so fewer may come back than were let out. If it has taken them all, Z does nothing, and the turn is kept.
- **A pour has won a balloon** if any of its coins lie in the field as the balloon is won, even if they slid there after you let go.
- **On the page.** The button is just above the one that pours. It looks ready only while it would work, and pressing it never pours. For three seconds of play, the news line says how many coins came back. Other news is cut short to share that line, apart from a flood's, which replaces it.

## Running it

It's written in Stet, whose pages are experimental. It has been tried only in Chromium.

    stet run --watch    # serves the page, and needs Node 22.15 or later
    stet test --scripts # the page's tests need Chromium, and the scripts need Python too
    stet prove
    stet release        # writes the site to site/dist

    stet build && slow/graphics_reset.py    # takes about a minute, so the gate leaves it out

## The rules that it keeps

The rules are in site/src/rules. The ground is a honeycomb of plots, time moves in ticks, 30 to a second, and coins and heights are whole numbers.

Two gaps are shared by every rule below. The proofs don't rule out a panic. And unless a line says otherwise, they stop short of the page: it's only tested that presses and time reach the rules, that the page shows their answers, and that things are painted in the right places.

**Every coin poured is on the island or counted as lost at sea.**
- Proved: coins poured always equal the heaps plus the losses, and no heap is negative. In each tick, the coins land on the open plot nearest the chute's aim, the heaps slide, and the sea takes just the heaps that are on wet ground or the island's rim. No other coin moves in a tick, whatever becomes of a bargain, and none is left on wet or built-on ground. Coins that are taken back leave the heaps and the coins poured alike.
- Only tested: the chute's course, measuring the distance to a plot, and that the keep and the doorsteps count as built on.

**Tilt and depth follow from the gold and the balloons alone.**
- Proved: at rest, the sea's height at any spot follows from each coin's weight and where it lies, with each balloon counted as weight taken off its doorstep. So a balloon always leaves its own door higher at rest, and a bargain that isn't won changes nothing. A reign starts level. On every tick, the depth and both tilts move toward that rest, and never past it.
- Only tested: how soon they get there, that equal leverage on opposite sides cancels, and that the island tilts as easily in every direction.

**A cottage floods only when the drawn waterline reaches its door.**
- Proved: the reign is over exactly when some door is at or below the sea, and a door's height rounds to 0 cm only then. The ground is drawn as triangles, and each door is on a corner. The waterline crosses every side of a triangle that runs from wet to dry, at sea level, and never touches a dry corner. So the reign is over exactly when the line is on a door or has passed it.
- Proved of the painting: the land, the shallows and the waterline are worked out from the reign's present tilt and depth, and are painted again whenever those change. So is the line that's shown through the gold.
- Only tested: that no gold hides the line or a flooded door. test/waterline.py reads the whole line in five reigns, every ten seconds and at the flood, and the door then. A sixth is read at a desktop's size and a phone's. Coins that are tumbling or falling may cross the line for a moment, but not at a flooded door.
- Only tested: that the triangles leave no gap, how far past a door the line gets in the last tick, and that it's the open sea's line and not a puddle's. Twenty-nine scripted reigns each end with it within a twentieth of a plot of the door. Fourteen are also played on the page, each flooding a different door, and the pixels at all fifteen doors are read in the scene and on the map. No scripted player floods the Salter first, so that door's pixels are only read while it's dry.

**Heaps slide downhill.**
- Proved: a heap slips exactly when its top is too far above that of a neighbor that isn't built on. Its coins go to the lowest such neighbor, which is one plot away, and one slip never lifts that neighbor above the heap that it came from.
- Only tested: that "too far" is 85 cm, how many coins slip at once, that no neighbor is overlooked in laying out an isle, and that slides stop.

**Each year demands a larger deposit.**
- Proved: the first deposit is 1,000 coins, and each is 500 more than the last. What's owed is all of the deposits so far, less the fortune, and never below zero. The chute pours a hundredth of the year's deposit in each tick while the button is held and a deposit is due, or while one is overdue. At any other time, a feast included, it pours nothing.
- Proved of the calendar: it waits for the first pour. Paying brings a feast, and then the next year. A deposit is overdue just when the year's time has run out with coins still owed.
- Only tested: the lengths of a year and a feast, and that a scripted player who counterweights beats ones who idle, hold or tap.

**A balloon is won exactly when its field gains the price in time, once a year at most, and is kept all reign.**
- Proved: each year from the second has one bargain, for three tenths of its deposit, from the cottage whose door is lowest as it begins. A tie goes to the first in the isle's list. The gain counts just the plots within 30 degrees of that door, from the year's start.
- Proved: a tick adds a balloon just when it began with the deposit due but not overdue, ends with every door dry and the gain at or above the price, and the year has won none yet. That balloon is the bargainer's, and lifts the price. No balloon is ever changed or taken away, and a new reign has none.
- Only tested: that each isle lists its cottages clockwise from north, and that a note sounds for each win. A second, simpler version of these rules also checks 60 reigns, tick by tick.

**One pour a year at most is taken back, and never more coins than it let out.**
- Proved: your last pour can be taken back exactly when you've let go, the year's turn is unused, the pour ran for 30 ticks at most, no more than 60 have passed since, some of it is still on the island, and none of it lay in the field as a balloon was won. Paying, falling overdue or a flood ends the chance. Asking at any other time changes nothing, and only a new year brings a new turn.
- Proved: what comes back is what the pour let out, less what the sea has taken of it. Each coin comes from the plot that it has slid to, counting the pour's coins as the first to slip off a heap. The losses, the clock, the chute, the tilt, the bargain's terms and the balloons stay as they were.
- Only tested: that a new reign begins with its turn unused, that Z does nothing during a pause, that a pause keeps the chance, and that a reign with nothing taken back goes as it did before Z was added. A second, simpler version of these rules also follows single coins through 27 reigns, on every isle.

**The final map shows the fortune and the waterline that ended the reign.**
- Proved: the fortune, losses, tilt and depth are recorded as each year ends, and never rewritten. The last record is how things stood at the flood. Each row of the ledger follows from those records, and the rows add up to all the coins that were poured and lost. A row names a winner and a lift just when that year won that balloon. The map writes its caption, traces each year's shore, and traces the flood's last.
- Only tested: the caption's words and fortune, and the gold and the lines as they're painted. On fourteen maps, tests read the last waterline all the way round, except under the cottages. In 108 reigns it stays between the caption and the legend. On one map of each isle, tests read where the heaps are, their sizes, and ten points of each year's shore.

**Every label on the map can be read, and gives its own cottage's name and true height.**
- Proved: every cottage is painted with a label, which has its own name. It says "flooded" exactly when its door is wet, and otherwise gives the door's height in centimeters, rounded up. It has the total lift just when the cottage has some.
- Checked on every call: each label has a box inside the map's free room, clear of the other labels' boxes and of those around the cottages, the last waterline, the gold, the keep and the compass. It's proved that no other place is taken, but not that there always is one. If there were none, it would panic.
- Only tested: the words for a lift, that those boxes really cover what they should, that the free room leaves out the frame, the heading and the legend, and that each label is much nearer its own cottage than any other. That's measured in 124 reigns. Labels without a lift find room even if the whole island is taken up. If they all have one, they find room clear of all the ground that could ever be dry. On four maps, which cover every isle, test/painting.py reads back the words that are drawn, and where. Nothing reads back the lines that lead to labels.

**A larger heap looks taller in the scene.**
- Proved: a heap is painted as one or more stacks, each with a layer for every 14 coins in the heap, up to 44 layers. A stack may be two layers off, so of two similar heaps the smaller can look taller. The proof assumes that the noise which makes stacks uneven is between 0 and 1.
- Only tested: that the scene paints its heaps, and how tall a layer is drawn. test/painting.py measures heaps of 50, 101 and 194 coins.

**Short of leaving or reloading the page, a reign is lost only to a flood or by agreeing to give it up.**
- Proved: choosing an isle begins a new reign just when this one is waiting for its first pour or has ended. The code that begins a reign is reached only by that choice or by giving up.
- Only tested: that no other code replaces the reign, that nothing but the question's button gives up, that a double tap, a flurry of taps or a held key doesn't press it, and that the clock stands still meanwhile.

Two more things are checked at run time, by a panic: that a reign starts with every door dry, and that an island has open ground for a door or a coin.

These are only tested:
- The controls, pausing and the saved records. Outside the wait for a double tap, the chute pours while anything holds it, and once for a tap that falls between two ticks.
- That presses with gaps under a second and a half never work a button beside the final map, with a finger or the mouse.
- The half second's wait, after every way of leaving the rules and after "Reign again". It's counted as 15 ticks, so it lasts longer if the game is running slow.
- What Space does at each of the buttons that Tab can reach during a reign.
- The layout, at 200 window sizes, of which the smallest are 320×553, 568×320 and 640×270. No panel covers a door or its tag as a reign begins, during a bargain or at five of the floods, and the whole final map is in view. Neither the bargain's card nor the "Take back" button covers the chute's aim or another panel, and that button is always 44 pixels tall or more. In a smaller window, the panels may cover the island or each other.
- That balloons float clear of the doors and of each other, in 39 reigns, and that no tag or panel covers the three of one reign, at six window sizes. The duke's balloon and the chute's mark are painted over them.
- That "Carry on" stays in view while the rules scroll, at seven phone sizes.
- That a tag stays readable as its colors change, and that a flooded one looks like no other.
- That the water off a raised side fades smoothly into the sea, at fifteen floods.
- That the scene and the map are painted again if the browser's graphics restart, by the script in slow/.

The sounds run during the tests, but nothing checks how they sound. On a touch screen the first press is silent, since a browser allows sound only once a finger has lifted.

## Where things are

| In site/src | |
|-|-|
| rules/ | The island, the hoard, balance, slides, bargains, the last pour, the waterline, each door's state and the reign, whose tick has a part in rules/reign/ for each of its sides. It has no vars or views |
| paint/ | The scene and the final map. hidden.stet shows the waterline and a flooded door through the gold. labels.stet finds room for the map's labels. shapes.stet has the areas and segments that they measure with. balloons.stet has the cottagers' balloons, and dukes_balloon.stet the duke's |
| game.stet, saved.stet | The page's state, and what's kept between visits |
| presses/ | What a press does. grips.stet has what holds the chute, keys.stet each key, and waits.stet the three waits |
| The rest | The views, their words and the sounds |

The page uses Stet's look, icons, dialog, shortcuts, tooltips and data table. It leaves three parts that might have fitted. Toasts stay for a set time, whereas the news line, which also tells of a take-back, and the bargain's card have to follow the game's clock, and stop with it. Shortcuts hear only a key going down, so Space, which has to be held, has its own handlers. The dialog's ready-made `confirm` can't hold back its button or hear a held key, so the question is drawn in its `AlertDialog`.
