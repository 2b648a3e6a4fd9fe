# Reviews

## 2027-01-09, at 964f26d

I found one bug, a small one in the chart. I found none in the rules, the pay, the gentle ride or what's saved.

### What I tried

All of this was on the built page, in Chromium. Touch was emulated, and I didn't listen to the sound.

- Ten whole days, each of the five at both paces, against a separate model that was given only the presses and the jobs as they came. The coins, speed, fees and each parcel's place agreed every 50 ms. Every job had a carrier, and no gentle day went above 75%.
- Double clicks and taps on Start, Pause and the tea break's buttons. Keys and the mouse held across a pause, two mouse buttons and two fingers.
- The switch flipped in a second tab, during a day and while the page was away in the tab's history. Storage that was full, refused, cut short or oddly filled. An hour of the demonstration, which saved nothing and didn't grow in memory.
- Twelve window sizes, on the title and in play with three express parcels counting down.

### Bug: a bolt or a crate's mark can hide another parcel's gate

**Input.** Play a gentle Friday at 360×640 until an express parcel's or a crate's gate stands just below another gate. For an exact case, take `Shift(:friday, 1, pace: :gentle)`, let the pilot drive it in frames of 100 ms, and draw the chart at 10.1 s. Chair 4 then has an express parcel for Dolly, and chair 3 a plain one for Marigold. That case shows at 1280×800 too.

**The right answer.** Both gates can be read, and only the express one has a bolt. README.md says that no gate covers another, and the week's ticket that the kinds "must be told apart at a glance" on the chart. On a phone the chart is all that there is to steer by.

**What it did.** Dolly's bolt is drawn over the middle of Marigold's gate. It hides the letter and much of the gate, and what's left looks like an express parcel's. On a day with the page's own random seed, a Bakery crate's mark hid most of the letter on a plain delivery to Dolly, and a bolt hid the letter on a plain delivery to the Lighthouse. By the chart's own positions at 360×640, a mark lies on another gate's letter in 5 of the pilot's first 10 gentle Fridays, for about four seconds in each, and more briefly in 3 of 10 at full pace.

### For the owner to decide

README.md names each of these gaps or choices. I tried them, and a player could be hurt by them.

1. **Going back for the switch can change the day.** With only Tuesday finished, at 900, start Wednesday, pause, choose "Back to the title", turn "Gentle ride" on and press Start. That starts a gentle Monday. The ticket added the button for just this trip. Should the title keep the day that was left?
2. **A phone never says "Wait for tide",** since it has no board. On Friday at 360×640, hold the motor from 6.5 s to 7.5 s, and chair 5 grabs Dolly's parcel. For the next 25 seconds that parcel has no gate and no hoop, and nothing says why.
3. **A gentle day has fewer routes,** which the ticket doesn't mention: 30 of the 34 plain and express ones, and 21 of the 28 for crates. README.md's list leaves out one, a crate from the Lighthouse to the Clock Tower. The brief's rule on the speed range does call for this.
4. **Only four window sizes are tested.** At 1024×768 the board cuts addressees' names short, on four of seven jobs at once, and one read just "Clock Tower → …". The stamp still has the initial.

## 2027-01-09, a second look, at 1fe20a2

I found three small bugs, all in what the page shows. I found none in the rules, the pay, the sound or what's saved. The code hasn't changed since the review above, so its bug still stands.

### What I tried

I looked where the first review didn't. Pages were the built one, in Chromium, with touch and high contrast emulated. "Seed 19" below means the day that `Shift(day, 19)` gives, which I replayed on the page.

- The chart's gates and the board's advice, worked out over 20 whole days for each of several days and both paces, with the pilot driving and with nobody. No gate ran off the chart's left edge, even with 17 at once. I looked at the worst cases on the page.
- The sound, by counting the notes that were started and not by ear: the title, idling, top speed, mute, a pause, ten restarts and coming back through the tab's history.
- A day left in the tab's history while another tab saved a best, and then finished. A save that failed, and another once there was room. Both bests were kept each time.
- The results at eleven sizes, and taps that go on past dark. M and P with the focus on the switch, a day or the tea break. Caps Lock, large text, high contrast, a processor six times slower, and windows from 900×40 to 5120×1440.

### Bug 1: a thin pickup gate's letter can't be read

**Input.** At 360×640, play any gentle day until a parcel waits at the Lighthouse. For an exact case, take a gentle Monday with seed 1, never hold the motor, and look at the chart at 47 s. "Lighthouse → Albatross" has its gate at the right, just under the grey.

**The right answer.** A hollow gate with an A that can be read, as the other gates have their letters. README.md says that a parcel has its addressee's color and initial, and a phone has no board to read it from.

**What it did.** The gate is about 6 pixels high, and its two edges run through the letter in the letter's own color. The A is a smudge, and a C for the Clock Tower looks like a link of chain. It's much the same at 740×360, and on a laptop at 1366×650. At 1280×800 it can be read. By the chart's own positions at 360×640, each of the pilot's first 20 gentle Mondays has a pickup gate under 8 pixels high, for 44 seconds a day on average, and gentle Fridays for 62. At full pace the tide does it too, for about 5 seconds of a Tuesday.

### Bug 2: on a phone, the streak gauge hides the Lighthouse's pay, or its parcel

**Input.** At 360×640, deliver to the Lighthouse during a streak. For an exact case, let the pilot drive Tuesday with seed 19, in frames of 250 ms, and look from 47.25 s to 48.25 s. Then look at 149.25 s in a window of 360×560, which is about what such a phone has left under its browser's bars.

**The right answer.** "+57" shows over the Lighthouse, since README.md says that pay is drawn where it's earned. At 149.25 s the parcel for Albatross shows on its roof, in its hoop.

**What it did.** "+57" rose and faded wholly behind "×3 streak", and none of it was seen. At 360×560, 375×553 and 320×568, the gauge covers the waiting parcel and most of its hoop while a streak shows, so the Lighthouse seems to have no parcel.

### Bug 3: in high contrast, a day shows three stars whatever it earned

**Input.** Turn on the system's high contrast (`forced-colors: active`). Finish Monday with no coins. Or open the title with bests of 500, 1,300 and 100.

**The right answer.** No star for no coins, one for 500 and two for 1,300, as in ordinary colors.

**What it did.** The results showed three solid stars over "Apprentice" and 0 coins. On the title, Monday and Tuesday each had three solid stars, and only the chosen day was right. The chart's legend also had the same hollow sign for "pickup" and "delivery", and none for "streak".

### For the owner to decide

1. **Gates that come at the same moment are drawn one after another.** That's how no gate covers another, but nothing tells the player, who's told to steer through them. On Tuesday with seed 19, as in bug 2, four gates stand in a row at 149.25 s at 740×360, and all are due in half a second. The first is already behind the dot. The last, a delivery to Marigold, is judged and vanishes 28 pixels short of the dot, about 0.7 s before it seems due. Should such gates be drawn as one group?
2. **"Wait for tide" can be the wrong advice.** README.md says that it's shown even if a full chair could reach the parcel now, though the week's ticket asks for it "while only the tide" is in the way. Let the pilot drive Tuesday with seed 7, in frames of 100 ms. "Dolly → Bakery" says it for 19 seconds, until 112.2 s, while its fee falls to 10. It gets its gate once chair 5 is emptied, with the tide still at +1.0 m. Should that say "Chairs full"?
3. **A player who's still tapping after the fireworks skips the results.** At 360×640 their buttons open over the chart, and at 740×360 over the top of the red button. Tapping the middle of the chart twice a second started Tuesday about half a second after Monday's results opened. The best is saved before then.
