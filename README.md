# The Sinking Treasury

This is a one-button game for a web browser. Duke Osric keeps his gold on an island that floats, and his balloon circles overhead with the taxes. You choose when to pour them from its chute. Gold sinks its own side and lifts the other, so you have to counterweight your old mistakes. Pile up all that you can before the sea reaches a cottage door.

## Play a first reign

You need Stet, and Node 22.15 or later. Stet's pages are experimental, and this one has been tried only in Chromium. Run this in the project's top folder, and open http://127.0.0.1:8080.

    stet run

1. Hold Space, or press anywhere. Coins fall on the red mark, and after about three seconds the news says "Paid! Next year the duke wants 1,500."
2. Go on holding, and watch the cottages' tags. Within a minute one says "Flooded", and then the final map shows how the reign ended.
3. Let go, and click "Reign again". This time, pour only while the mark is on the side that the advice names, at the bottom left.

This command, which needs Chromium, plays the first two steps from the game's very first moment:

```sh
stet eval site/src/app.stet <<'END'
tab = open_tab("/"); tab.set_frame_rate(4); tab.key_down("space"); wait(25s); tab.texts(css("#fate, .fortune"))
END
```

Its answer is `["In year 4 the sea reached the Fisher’s door, and his reign was over.", "Fortune 7,000"]`.

## Rules and limits

The ground is a honeycomb of plots, and time moves in ticks, 30 to a second. Coins and heights are whole numbers.

### Gold and the sea

- Coins land on the open plot that's nearest the chute's aim. The keep and the cottages' doorsteps aren't open.
- A heap slips when its top is more than 85 cm above an open neighbor's, and its coins go to the lowest such neighbor.
- Coins that reach the water or the island's rim are lost. All water at sea level is the sea, even a cut-off lagoon. The coins that remain are your fortune.
- The island starts level. Its depth and tilt move gradually toward a rest that follows from the gold and the won balloons alone.
- The reign ends when any door is at or below the sea. Not every door can be the first: on Miser's Cove, the Chandler's or the Pilot's goes under before the Salter's.

### Years

- The first year demands a deposit of 1,000 coins, and each year 500 more. You owe all the deposits so far, less your fortune and never below zero, so lost coins have to be paid again.
- An open chute pours a hundredth of the year's deposit in each tick.
- A year gives you 15 seconds, and the first year's clock waits for your first pour. If you still owe coins after that, you're overdue, and the duke all but stops the chute and pours the rest himself.
- Paying brings a feast, in which nothing pours, and then the next year.

### Bargains

- As each year from the second begins, the cottager whose door is lowest, by exact height, offers that year's one bargain. A tie goes to the first clockwise from north. The price is three tenths of the year's deposit.
- The bargain's field is every plot whose middle is within 30 degrees of the line from the keep through that door, edges included, however far out. Its gain is the coins in it now, less those that were there as the year began. A gain below 0 is shown as 0, but still has to be made up.
- The first tick that ends with the gain at or above the price wins a balloon, even if it pays the deposit or is the last of the 15 seconds. Otherwise paying or falling overdue makes the bargain lapse, at no cost. So does a flood, whose tick wins nothing. The coins stay where they lie, and still count toward the deposit and the fortune.
- From the next tick to the end of the reign, the balloon lifts that cottage as much as the price in coins would weigh on its doorstep. That lowers the far side, which can flood. A cottage may win several.

### Taking back a pour

- A pour is an unbroken run of ticks in which you let coins out. Once a year you can take back your last one, if it ran for 30 ticks at most and won no balloon. Unused turns don't carry over.
- A pour has won a balloon if any of its coins lie in the field as it's won, even if they slid there after you let go.
- The chance lasts from when you let go until 60 more ticks have passed. Paying, falling overdue or a flood ends it sooner. It can't be used during a pause, which keeps it for when you carry on. Asking at any other time does nothing, and doesn't use up the turn.
- The coins come back from wherever they now lie. They count as the top of each heap, so they're the first to slip off it, and no older coin is taken or moved. Those that the sea has taken stay lost, and if it has taken them all, nothing happens and you keep the turn.
- They leave the fortune, "Poured" and the bargain's gain at once, and are owed again. The island answers at its usual pace. The clock and the chute don't go back, even for a reign's first pour.

### Isles and bests

- There are three isles, and the browser remembers your best fortune on each. Only a reign that ends in a flood can set a best, and a reload drops an unfinished one.
- Short of leaving or reloading the page, a reign is lost only to a flood or by agreeing to give it up. From the first pour until the flood, choosing any isle asks about that first, and no time passes while it asks.

### Keys and taps

- The chute pours while anything holds it, and once for a tap that falls between two ticks.
- Z or the "Take back" button takes back a pour. The button is just above the one that pours, looks ready only while it would work, and never pours. A tap on it may be missed if it begins while another finger is down.
- P pauses, and so does leaving the window during a reign. M mutes. The letter keys need a Latin layout, with no Shift or Ctrl.
- Once Tab has reached "Rules & isles", "Pause", "Mute" or "Take back", Space presses that button and pours nothing. After a click or a tap, or once the rules have closed, Space pours again wherever the focus is.
- On a touch screen the first press is silent, since a browser allows sound only once a finger has lifted.

Three waits keep a stray tap from doing harm.

- **Pouring waits half a second** after you tap or click "Carry on", or outside the rules, or on any button that begins a reign. A finger or the mouse that's still down then pours from then on. Keys never wait, and nor does a finger after a key has started the play. The wait is 15 ticks, so it lasts longer if the game is running slow.
- **"Give it up" waits three quarters of a second** from the question, and any press on the question before then starts the wait again. It never works for a key that's being held.
- **The buttons beside the final map wait a second and a half** from when your last tap or click anywhere on the page lifted, even if that was before the map appeared. Until then they're dimmed and do nothing, and afterward they stay ready. So slower taps can still leave the map.

### What you see

- Each cottage's tag gives its door's height above the sea, rounded up, or says "Flooded". It turns amber at 90 cm, and red at 40.
- Heaps aren't drawn to the ground's scale. In the scene they're a third taller, and stop growing at about 600 coins. On the map, all heaps of 280 coins or more look alike.
- The waterline shows through any gold in front of it as blue dashes, and a flooded door shows through too. If there's gold by that door, the dashes also cross its step, over the cottage and its owner. Tumbling or falling coins may cross the line for a moment, but not at a flooded door.
- An open bargain's field is tinted, and edged in violet. The edges are straight lines over the ground, so a coin that's aimed right at one may land on either side. The duke's balloon and the chute's mark are painted over the cottagers' balloons.
- A card under the accounts names the bargainer and shows the gain, and then tells of the win or the lapse until the next year. On a narrow phone, it takes the title's place.
- For three seconds of play after a take-back, the news says how many coins came back. Other news is cut short to share that line, apart from a flood's, which replaces it.
- The final map shows the fortune, the gold, each year's shore and the last waterline, and can be saved as a picture. Its ledger gives each year's accounts, and its winner and lift or a dash.
- On the map, each cottage's label has its name, its height and its balloons' total lift. The label goes in the nearest clear place, with a line to the cottage unless it's right against it.
- The layout fits windows down to 320×553, 568×320 and 640×270. In a smaller one, the panels may cover the island or each other.

## What's proved, and what's only tested

The proofs don't rule out a panic. Unless a line below says otherwise, they also stop short of the page. So it's only tested that presses and time reach the rules, that the page shows their answers, and that things are painted in the right places.

**Every coin poured is on the island or counted as lost at sea.** That's proved, and so is where each tick's coins land, slip and sink, and that no other coin moves. No heap is negative, or left on wet or built-on ground, and one slip never lifts a heap above the one that it came from. The chute's course, measuring distance, which plots are built on and that no neighbor is overlooked are only tested. So are the 85 cm, how many coins slip at once, and that slides stop.

**Tilt and depth follow from where the weight lies.** The level start and the rest are proved, and that every tick moves toward that rest and never past it. It's also proved that a balloon leaves its own door higher at rest. It's only tested how soon the island settles, that equal leverage on opposite sides cancels, and that it tilts as easily in every direction.

**A cottage floods only when the drawn waterline reaches its door.** It's proved that the reign is over exactly when the line is on a door or has passed it, and that a door's height rounds to 0 cm only then. The line is at sea level, and crosses every side of the ground's triangles that runs from wet to dry. The painted land, shallows and line, dashes included, are proved to come from the present tilt and depth. It's only tested that the triangles leave no gap, that the line at the door is the open sea's and within a twentieth of a plot of it, and that no gold hides the line or the door. No test floods the Salter first.

**The rules of the years are proved,** apart from the lengths of a year and a feast, and how far the duke slows the chute. Those are only tested, and so is that counterweighting beats idling, holding or tapping.

**The rules of bargains are proved,** and so is that a balloon is never changed or taken away, and that a new reign has none. A tie is proved to go to the first cottage in the isle's list, and it's only tested that the list runs clockwise from north.

**The rules of taking back are proved,** and so is that no more coins come back than the pour let out. What a pause does to the chance is only tested, and so is that a new reign begins with its turn unused. Slower, simpler models also check bargains and take-backs, tick by tick.

**The final map is true to the reign.** It's proved that each year's record is true and never rewritten, and that the ledger follows from those records, adds up to all the coins poured and lost, and names just the balloons that were won. The map is proved to write its caption, and to trace each year's shore and then the flood's. Each cottage is proved to get a label with its own name, its true height or "flooded", and its lift just when it has some. The words of the caption and of a lift are only tested, as are the gold and the lines as they're painted.

**Each label has a clear place, which is checked on every call.** It's proved that a label's box is inside the free room and clear of the other boxes, but not that such a place always exists. If there were none, it would panic. It's only tested that there's room, that the boxes cover the cottages, the waterline, the gold, the keep and the compass, and that the room leaves out the frame, the heading and the legend. So is that each label is much nearer its own cottage than any other.

**A larger heap looks taller.** Each stack in the scene is proved to have a layer for every 14 coins in its heap, give or take two, up to 44 layers. So of two similar heaps, the smaller can look taller. The proof assumes that the noise which makes stacks uneven is between 0 and 1. That the scene paints its heaps, and how tall a layer is, are only tested.

**Choosing an isle never costs a reign without asking.** It's proved that a choice begins a new reign just when this one hasn't begun or has ended, and that only a choice or giving up reaches the code that begins one. It's only tested that no other code replaces the reign, that only the question's button gives up, and that the clock stands still meanwhile.

A panic checks that a reign starts with every door dry, and that an island has open ground for a door or a coin.

These are only tested, in the reigns and the window sizes that the tests try:
- The keys, the taps, the three waits, pausing and the saved bests work as described.
- No panel covers a door or its tag, and the whole final map is in view. Neither the bargain's card nor "Take back" covers the chute's aim or another panel, and that button is at least 44 pixels tall. "Carry on" stays in view while the rules scroll.
- Balloons float clear of the doors, the tags, the panels and each other, and a note sounds for each win.
- A tag stays readable as its colors change, and a flooded one looks like no other.
- The water off a raised side fades smoothly into the sea, and the last waterline stays between the map's caption and its legend.
- The scene and the map are painted again if the browser's graphics restart.

Nothing checks how the sounds sound, or the lines that lead to the map's labels.

## Working on it

    stet run --watch       # serves the page, and follows your edits
    stet prove
    stet test --scripts    # needs Chromium, and Python for the scripts
    stet release           # writes the site to site/dist

    stet build && slow/graphics_reset.py    # takes about a minute, so the gate leaves it out

| In site/src | What's there |
|-|-|
| rules/ | The rules, which have no vars or views. reign.stet has the tick, and its parts in reign/ have the coins, the last pour, the bargains and the calendar. doors.stet says how each door stands |
| presses/ | What a press does. grips.stet has what holds the chute, keys.stet has each key, and waits.stet has the three waits |
| paint/ | scene.stet paints the scene, chart.stet paints the final map, and both measure with shapes.stet. hidden.stet shows what's behind the gold, and labels.stet finds room on the map. balloons.stet paints the cottagers' balloons, and dukes_balloon.stet the duke's |
| game.stet, saved.stet | The reign and its clock, and what's kept between visits |
| The other .stet files | The views, their words and the sounds. A view's styles are beside it, and the layout is in site/style.css |
| tabs.tests, readback.tests, rules/players.tests | The tests' helpers, to drive the page, read its pixels and play whole reigns |

The scripts in test/ and slow/ check what a page test can't, and share test/chromium.py. The spec functions, the models `Referee` and `Clerk`, and the places and sizes that the tests work out are copies on purpose. Keep them apart from the code that they check.

The page uses Stet's look, icons, dialog, shortcuts, tooltips and data table, and leaves three parts that might have fitted. Toasts stay for a set time, whereas the news and the bargain's card have to follow the game's clock. Shortcuts hear only a key going down, so Space, which has to be held, has its own handlers. The dialog's ready-made `confirm` can't hold back its button or hear a held key, so the question is drawn in its `AlertDialog`.
