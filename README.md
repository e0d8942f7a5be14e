# The Sinking Treasury

A one-button game on a 2D canvas. Duke Osric keeps his gold on an island that floats, and a balloon circles overhead with the taxes. Pile up all that you can before the sea reaches a cottage door.

- **Hold Space, or press anywhere,** to pour where the chute points. P pauses and M mutes.
- Gold sinks its own side and lifts the other. Each cottage's tag gives its door's height above the sea.
- Heaps slide downhill. Coins that reach the water are lost, and have to be paid again.
- The first year demands 1,000 coins, and each year 500 more. You have 15 seconds, and then the duke all but stops the chute and pours the rest himself.
- The first wet door ends the reign. The final map shows the gold and every year's shore, and can be saved as a picture.

There are three isles, and the browser remembers your best fortune on each. The clock waits for your first pour, and stops if you leave the window. A reign in progress isn't kept after a reload.

It's written in Stet, whose pages are experimental. It has been tried only in Chromium.

    stet run --watch    # serves the page, and needs Node 22.15 or later
    stet test           # the page's tests need Chromium
    stet prove
    stet release        # writes the site to site/dist

## The rules that it keeps

The rules are in site/src/rules. Coins and heights are whole numbers. The proofs are about calls that return, and don't rule out a panic.

**Every coin poured is on the island or counted as lost at sea.**
- Proved: coins poured always equal the heaps plus the losses, and no heap is negative. The sea takes just the heaps that are on wet ground or the island's rim, and no coin on wet ground counts toward the fortune. Holding the button pours while a deposit is due, and nothing pours without it unless the deposit is overdue.
- Only tested: that coins land under the chute, and that the page shows these figures.

**Tilt and depth follow from where the weight lies.**
- Proved: at rest, the sea's height at any spot is the sum of each coin's weight and leverage. On every tick of a reign, the depth and both tilts move toward that rest, and never past it.
- Only tested: that equal leverage on opposite sides cancels, that the island tilts as easily in every direction, and that the spirit level reads the right way.

**A cottage floods only when the drawn waterline reaches its door.**
- Proved: the reign is over exactly when some door is at or below the sea, and a door's height rounds to 0 cm only then. A triangle of ground has a piece of waterline exactly when it has both wet and dry corners. The ends of that piece are at sea level, and never touch a dry corner.
- Only tested: laying out the triangles, with each door on a corner, and gathering and painting the pieces. Twelve scripted reigns each end with the open sea's line within a twentieth of a plot of the door. For one reign, a test reads the pixels at the door before and after the flood, and on the map.

**Heaps slide downhill, and each year demands more.**
- Proved: a heap only ever chooses to slip onto a lower neighbor that isn't built on. Each year's deposit is larger than the last. The ledger's years add up to its last year's totals.
- Only tested: measuring a heap's top, carrying out the slips, that slides stop, the calendar, and that a scripted player who counterweights beats ones who idle, hold or tap.

The controls, pausing, the saved records and the layout at six window sizes are tested. The sounds run during those tests, but nothing checks how they sound.

## Where things are

| In site/src | |
|-|-|
| rules/ | The island, the hoard, balance, slides, the waterline and the reign. It has no vars or views |
| paint/ | The scene and the final map |
| game.stet, saved.stet | The page's state, and what's kept between visits |
| The rest | The views, their words and the sounds |

The page uses Stet's look, icons, dialog, shortcuts, tooltips and data table. It leaves two parts that might have fitted. Toasts stay for a set time, whereas the news line has to follow the game's phase, and stop with it. Shortcuts hear only a key going down, so Space, which has to be held, has its own handlers.
