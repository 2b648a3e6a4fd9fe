# Reviews

## 2027-01-09, at 964f26d

I found one bug, a small one in the chart. I found none in the rules, the pay, the gentle ride or what's saved.

### What I tried

All of this was on the built page, in Chromium. Touch was emulated, and I didn't listen to the sound.

- Ten whole days, each of the five at both paces, against a separate model that was given only the presses and the jobs as they came. The coins, speed, fees and each parcel's place agreed every 50 ms. Every job had a carrier, and no gentle day went above 75%.
- Double clicks and taps on Start, Pause and the tea break's buttons. Keys and the mouse held across a pause, two mouse buttons and two fingers.
- The switch flipped in a second tab, during a day and while the page was away in the tab's history. Storage that was full, refused, cut short or oddly filled. An hour of the demonstration, which saved nothing and didn't grow in memory.
- Twelve window sizes, on the title and in play with three express parcels counting down.

### Bug: a bolt or a crate's mark can hide another parcel's gate

**Input.** Play a gentle Friday at 360×640 until an express parcel's or a crate's gate stands just below another gate. For an exact case, take `Shift(:friday, 1, pace: :gentle)`, let the pilot drive it in frames of 100 ms, and draw the chart at 10.1 s. Chair 4 then has an express parcel for Dolly, and chair 3 a plain one for Marigold. That case shows at 1280×800 too.

**The right answer.** Both gates can be read, and only the express one has a bolt. README.md says that no gate covers another, and the week's ticket that the kinds "must be told apart at a glance" on the chart. On a phone the chart is all that there is to steer by.

**What it did.** Dolly's bolt is drawn over the middle of Marigold's gate. It hides the letter and much of the gate, and what's left looks like an express parcel's. On a day with the page's own random seed, a Bakery crate's mark hid most of the letter on a plain delivery to Dolly, and a bolt hid the letter on a plain delivery to the Lighthouse. By the chart's own positions at 360×640, a mark lies on another gate's letter in 5 of the pilot's first 10 gentle Fridays, for about four seconds in each, and more briefly in 3 of 10 at full pace.

### For the owner to decide

README.md names each of these gaps or choices. I tried them, and a player could be hurt by them.

1. **Going back for the switch can change the day.** With only Tuesday finished, at 900, start Wednesday, pause, choose "Back to the title", turn "Gentle ride" on and press Start. That starts a gentle Monday. The ticket added the button for just this trip. Should the title keep the day that was left?
2. **A phone never says "Wait for tide",** since it has no board. On Friday at 360×640, hold the motor from 6.5 s to 7.5 s, and chair 5 grabs Dolly's parcel. For the next 25 seconds that parcel has no gate and no hoop, and nothing says why.
3. **A gentle day has fewer routes,** which the ticket doesn't mention: 30 of the 34 plain and express ones, and 21 of the 28 for crates. README.md's list leaves out one, a crate from the Lighthouse to the Clock Tower. The brief's rule on the speed range does call for this.
4. **Only four window sizes are tested.** At 1024×768 the board cuts addressees' names short, on four of seven jobs at once, and one read just "Clock Tower → …". The stamp still has the initial.
