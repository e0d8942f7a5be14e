# Reviews

## 2027-01-08, at 6db88eb

I found one small bug, in the layout, and none in the rules. Times are seconds from an isle's first tick, as in TICKET.md.

### What I tried

All of it was on the built page in Chromium. Phones and touch were emulated.

- 18 random reigns, six on each isle, with take-backs and pauses, beside a separate model of the rules. The accounts, the debt, the doors, the gain and the button's look agreed at every step.
- 12 extreme reigns, with up to 12 years, 42,154 coins, eight balloons on one cottage, or two doors flooded at once. Their totals matched the model, and no panels or tags overlapped at 18 window sizes.
- The start and year 2 of each isle, at 34 more window sizes.
- Z and the button around a pause, the give-up question and a change of tab. Also held keys, long, sliding and overlapping touches, and double clicks.
- Storage that's full, denied or damaged, and saving the map twice.

### Bugs

**1. On a short sideways phone, "Take back" covers part of the bargain's card.**
- Input: a window of 740×280, which is about what a 360×740 phone on its side leaves under its browser's bars. On Tuppence Holm, hold 0–4 and 7–7.5, and look at 8.
- Right answer: the button is clear of the card. TICKET.md says that on a phone it "hides no door, tag, aim or panel".
- What it did: the button lies over the card's bottom 9 pixels, and hides more than half of the gain's bar. It overlaps on every isle, at each width that I tried from 640 to 800. At 740×270 it lies over the line with the gain too, and from 289 pixels tall it's clear.

### For the owner to decide

1. **A take-back can return little of a pour, and still use up the year's turn.** README.md says that coins which the sea has taken stay lost, and this bites early too. On Miser's Cove, hold 0–5 and 7–8, and Z at 9, in year 2. Only 103 of 450 coins come back. In the model's random play from year 5 on, with Z a second after letting go, fewer came back than were poured in 26% of tries on the Cove, 12% on the Ridge and 2% on the Holm. Should lost coins come back too?
2. **A double tap on "Carry on" spoils the chance that a pause kept.** Pour 200 coins, pause, double-tap "Carry on" with 150 ms between the taps, and press Z. The second tap has poured 30 coins, so those come back, the 200 stay, and the turn is gone. A double click on an isle or on "Reign again" likewise pours, and starts the clock. Should a press so soon after those buttons be ignored?
3. **With two thumbs, a press on "Take back" can be lost.** Pour with one thumb, put the other on the button 30 ms before the first lifts, and lift it 120 ms later. The button lights up under that thumb, but nothing comes back until it's tapped again. Should that press count?
4. **A pour that wins a balloon from outside the field can be taken back, and the balloon stays.** That follows README.md's meaning of "won", and is rare. On Tuppence Holm, hold 1–2, 3–3.5, 5–6, 6.5–7, 8–8.5, 9–9.5, 11–12, 13.5–14, 14.5–15.5, 18–19, 19.5–20.5, 21.5–22.5, 23–24, 25–26.5, 27–28, 28.5–29.5, 31–32.5, 33–33.5, 34.5–35.5, 36–37.5, 38–38.5, 39–39.5, 40–41, 41.5–43, 44–44.5, 45–46.5 and 47–47.5. The Cooper wins, and Z at 48 takes back all 525 coins. Without that last pour, the gain stops at 1,049 of 1,050.
5. **Z does nothing on a Russian keyboard layout, or with Shift or Ctrl held.** It works with Caps Lock. Should the key in Z's place, or Ctrl+Z, work too?
6. **In the smallest windows, things overlap,** as README.md warns. At 320×454, the year's panel covers up to 9 pixels of the far doors' tags. At 568×232, the pour button runs off the screen.

## 2027-01-08, second review, at a863755

I found no new bug, and three things for the owner to decide. The code hasn't changed since the review above, so its bug and its questions still stand. Times are counted as they are there.

### What I tried

I looked where that review didn't. The page was the built one, in Chromium, with phones and touch emulated.

- A search of over 200,000 reigns without take-backs, in a separate model of the rules, for the worst cases of what README.md calls only tested. The waterline got at most a sixteenth of a plot past a door. No door flooded as a lone puddle, and no rim ended dry. The longest overdue deposit took 15.5 seconds. The Salter never flooded first, but came within 5 cm of it.
- Nine of those reigns on the page, with fortunes from 2,800 to 40,731, and up to 37,500 coins lost. Each ended with the model's fortune.
- Two tabs that set bests in turn, with a lower fortune and a tie. No best was lost. Leaving in the middle of a pour and coming back by the Back button kept the reign, paused.
- Tab, Space, Enter and Escape in both dialogs, clicks on their text and outside them, two mouse buttons at once, and pausing with the mouse held.
- Frame rates from 24 to 240 a second, which all poured the same. Dark mode with reduced motion, and forced colors, where the bars vanish but their figures stay.
- 61 changes of isle in one visit, and six whole reigns in another. The pace held, and old canvases were freed.

### For the owner to decide

1. **A stray tap can throw away the final map, with no question.** On a 390×844 or 667×375 phone, the "Miser's Cove" button comes up just where the pour button was. On Tuppence Holm, hold until the flood, and go on tapping that spot about once a second. The map appears 3 seconds after the flood, and within a second a new reign has begun on the Cove. The best is kept, but the map and the ledger can't be got back or saved. At nine other sizes, no button was under that spot. The give-up question waits for such taps to stop. Should this screen too?
2. **Gold can hide the doorstep that floods, and the waterline at it.** SPEC.md ties a flood to the drawn waterline, but the scene paints heaps over that line. On Tuppence Holm, hold 0–7, 8–14.5 and from 17 on. At 40, with a fortune of 14,717, the Cooper floods behind the gold, and the nearest waterline in view is about a cottage's width from the door. On Miser's Cove, hold 3.5–5.5, 10.5–15, 17–18, 19–19.5, 25.5–30, 32.5–38.5, 47–56, 56.5–57 and 61.5–82. At 97, about half of the Chandler's door is hidden too. The tag and the news still tell of the flood. It's rare: the model had gold over that step in 15 of 12,000 random or counterweighting reigns. Should the line show through the gold there?
3. **Space pours when Tab has put the focus on "Rules & isles" or "Mute".** On a new page, press Tab and then Space. The rules don't open. Instead, 10 coins are poured and the clock starts, so choosing an isle now asks whether to give up. "Take back" does answer to Space once Tab has reached it. Should these two as well?
