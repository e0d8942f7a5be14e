# Reviews

## 2027-01-08, at 6db88eb

I found one small bug, in the layout, and none in the rules. Times are seconds from an isle's first tick, as in TICKET.md.

### What I tried

All of it was on the built page in Chromium. Phones and touch were emulated.

- 18 random reigns, six on each isle, with take-backs and pauses, beside a separate model of the rules. The accounts, the debt, the doors, the gain and the button's look agreed at every step.
- 12 extreme reigns, with up to 12 years, 42,154 coins, eight balloons on one cottage, or two doors flooded at once. Their totals matched the model, and no panels or tags overlapped at 18 window sizes.
- The start and year 2 of each isle, at 34 more window sizes.
- Z and the button around a pause, the give-up question and a change of tab. Also held keys, long, sliding and overlapping touches, and double clicks.
- Storage that's full, denied or damaged, and saving the map twice.

### Bugs

**1. On a short sideways phone, "Take back" covers part of the bargain's card.**
- Input: a window of 740×280, which is about what a 360×740 phone on its side leaves under its browser's bars. On Tuppence Holm, hold 0–4 and 7–7.5, and look at 8.
- Right answer: the button is clear of the card. TICKET.md says that on a phone it "hides no door, tag, aim or panel".
- What it did: the button lies over the card's bottom 9 pixels, and hides more than half of the gain's bar. It overlaps on every isle, at each width that I tried from 640 to 800. At 740×270 it lies over the line with the gain too, and from 289 pixels tall it's clear.

### For the owner to decide

1. **A take-back can return little of a pour, and still use up the year's turn.** README.md says that coins which the sea has taken stay lost, and this bites early too. On Miser's Cove, hold 0–5 and 7–8, and Z at 9, in year 2. Only 103 of 450 coins come back. In the model's random play from year 5 on, with Z a second after letting go, fewer came back than were poured in 26% of tries on the Cove, 12% on the Ridge and 2% on the Holm. Should lost coins come back too?
2. **A double tap on "Carry on" spoils the chance that a pause kept.** Pour 200 coins, pause, double-tap "Carry on" with 150 ms between the taps, and press Z. The second tap has poured 30 coins, so those come back, the 200 stay, and the turn is gone. A double click on an isle or on "Reign again" likewise pours, and starts the clock. Should a press so soon after those buttons be ignored?
3. **With two thumbs, a press on "Take back" can be lost.** Pour with one thumb, put the other on the button 30 ms before the first lifts, and lift it 120 ms later. The button lights up under that thumb, but nothing comes back until it's tapped again. Should that press count?
4. **A pour that wins a balloon from outside the field can be taken back, and the balloon stays.** That follows README.md's meaning of "won", and is rare. On Tuppence Holm, hold 1–2, 3–3.5, 5–6, 6.5–7, 8–8.5, 9–9.5, 11–12, 13.5–14, 14.5–15.5, 18–19, 19.5–20.5, 21.5–22.5, 23–24, 25–26.5, 27–28, 28.5–29.5, 31–32.5, 33–33.5, 34.5–35.5, 36–37.5, 38–38.5, 39–39.5, 40–41, 41.5–43, 44–44.5, 45–46.5 and 47–47.5. The Cooper wins, and Z at 48 takes back all 525 coins. Without that last pour, the gain stops at 1,049 of 1,050.
5. **Z does nothing on a Russian keyboard layout, or with Shift or Ctrl held.** It works with Caps Lock. Should the key in Z's place, or Ctrl+Z, work too?
6. **In the smallest windows, things overlap,** as README.md warns. At 320×454, the year's panel covers up to 9 pixels of the far doors' tags. At 568×232, the pour button runs off the screen.
