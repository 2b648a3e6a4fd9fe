# Swing Chair Delivery

A one-button game in a web page. A fairground swing ride carries a harbor's mail, and you run its motor through a working week. Each day lasts three minutes, from dawn to the fireworks.

    stet run --watch    # serves the page, and prints its address
    stet test           # the page's tests need Chromium
    stet prove

It's written in Stet, whose pages are experimental. It has only been tried in Chromium.

## How to play

- **Hold** Space or ↑, or press on the harbor, the chart or the red button, and the chairs fly out and up. Let go, and they sink. P pauses, and M mutes.
- **Steer the gold dot through the chart's gates.** Each gate is a chair meeting a masthead or a rooftop, and spans the speeds that bring it close enough. In the harbor, a hoop lights up when its next chair is on course. A parcel has its addressee's color and initial.
- A pickup pays 2 coins. A delivery pays 20, less one for every three seconds since it was posted, and never less than 10.
- A handover within two seconds of the last adds to a **streak**, which multiplies the pay by up to five.
- An **express** parcel's fee is 50 if it's delivered within 15 seconds of posting, and a plain parcel's after that.
- A **crate**'s fee is twice a plain parcel's. Its chair flies 1.2 m lower until it hands it over. A pickup is always judged by where the empty chair flies.
- The tide moves the four masts up and down, twice a day. The four roofs stay put. While only the tide keeps a parcel from its next handover, the board says "Wait for tide". That only happens on Friday.

| Day | Tide | Most open jobs | Every third job |
|-|-|-|-|
| Monday | none | 5 | plain |
| Tuesday | ±1 m | 7 | plain |
| Wednesday | ±1 m | 7 | express |
| Thursday | ±1 m | 7 | crate |
| Friday | ±2 m | 7 | express and crate in turn |

Monday and Tuesday are always open. Each later day opens once the day before has been finished with 400 coins. The browser remembers each day's best, whether the sound is off, and the "Gentle ride" switch. A best from before there was a week is Tuesday's. A reload drops an unfinished day, and so do "Start over" and "Back to the title" in the tea break.

"Ordinary tides" are all those from −1 m to +1 m, whatever the day. A job is posted only if one chair reaches the sender empty and the addressee loaded, both at all ordinary tides and at that moment's tide. If no job of the kind that's due qualifies, none comes then. An empty chair grabs a close parcel just when, loaded with it, it reaches the addressee at all ordinary tides.

### A gentle ride

The title has a "Gentle ride" switch, which starts off. A day is gentle if the switch is on when that day starts, by whichever button, and it stays that way to its end. The demonstration follows the switch, and starts afresh when it's flipped.

On a gentle day the ride's top speed is 75% of the full range. Below that, the motor and the chairs behave just as on any other day, and at 75% letting go answers at once. The chart keeps its scale and greys out the speeds above 75%, and play and the results say "Gentle" beside the day's name. The tide, fees, streaks and ranks are the same, and the coins count toward the day's one best.

The brief offers a job only within the ride's speed range, so **on a gentle day a chair "reaches" a stop only if it does so at 75% or less.** That goes for jobs, grabs, gates and the board's advice. So a gentle day has no crate for the Lighthouse or Kittiwake, no crate from the Lighthouse to the Clock Tower, and no job between the Lighthouse and the Inn or Marigold. Chair 3 leaves a parcel for the Lighthouse alone, since it would need 77%.

## The rules that it keeps

### Proved

The brief's rules, on every day, gentle or not, and for every kind of parcel, in [post.stet](site/src/rules/post.stet), [reach.stet](site/src/rules/reach.stet) and [harbor.stet](site/src/rules/harbor.stet):

- **A chair carries at most one parcel, and gives it only to its addressee.**
- **Every parcel is in exactly one place:** with its sender, on a chair or with its addressee.
- **A job is offered only if a single chair can reach both ends** within the ride's speed range, which ends at 75% on a gentle day: the sender empty and the addressee loaded, at all ordinary tides and at the tide of that moment.
- Any such job between two stops counts as fair to offer, unless its sender already has a parcel waiting.
- No parcel is ever on a chair that couldn't deliver it, within that range, at all ordinary tides.
- A crate lowers its chair by just 1.2 m, and no other parcel does. Every pickup is judged by where the empty chair flies.
- Every mast rises and falls by just as much as the tide does, and no roof moves. Monday has no tide, Friday's stays within 2 m, and the others' within 1 m.

The day, in [shift.stet](site/src/rules/shift.stet), [passes.stet](site/src/rules/passes.stet) and [motor.stet](site/src/rules/motor.stet):

- **On a gentle day the ride never goes above 75%.**
- **A day stays gentle, or not, from its start to its end.**
- No parcel is lost or readdressed, changes its kind, goes back a stage, or moves from one chair to another.
- No chair goes by a stop unnoticed, however slow the screen. The day is played a millisecond at a time, the ride never stands still, and each pass is judged by the tide and the speed of that millisecond.
- A chair that passes its parcel's addressee hands it over if, and only if, it's close enough. One that passes a waiting parcel grabs it if, and only if, it's close enough, has room and could deliver it at all ordinary tides. Nothing else moves a parcel.
- At most two jobs are open at dawn, one more for every 15 seconds, and never more than seven, or five on Monday. Each is posted before the day ends, and is of the kind that the table above gives.
- The day's clock counts each millisecond that's played, and stops at three minutes. After that, nothing is offered, changes hands or is paid for.

The pay, in [shift.stet](site/src/rules/shift.stet), [ledger.stet](site/src/rules/ledger.stet) and [till.stet](site/src/rules/till.stet):

- Each parcel is paid for just once when it's picked up, and just once when it's delivered. The day's coins are the sum of those payments.
- A handover pays its fee, as given above, times its streak.
- The streak is from 1 to 5. It grows by one with a handover within two seconds of the last, and otherwise starts again at 1.

The board's advice, in [forecast.stet](site/src/rules/forecast.stet):

- **A waiting parcel never says "Wait for tide" if a chair would fetch it, were it empty,** at the tide that the chair will find there. If that parcel has no gate, it says "Chairs full".
- A waiting parcel says "Wait for tide" only on Friday.

The week, in [week.stet](site/src/rules/week.stet):

- Monday and Tuesday are always open, and a later day is open just when the day before has a best of 400 or more.
- Finishing a day raises its best to its coins, if that's more, and changes no other best. So a best never falls, and an open day never shuts.
- When the title's choice starts afresh, it's the first open day with a best under 400, or else Friday.

### Where the proofs stop

- "Reach" and "close enough" mean within 1.6 m as the chair goes by. The proofs take as given where an empty chair flies at each speed, how fast the ride turns at that speed, where the stops are, what the tide is at each moment, and how the motor's speed follows the button below its top.
- The advice's proof takes as given when each chair will next pass a stop. That the chart's gates agree with it, and that "Wait for tide" is said when it should be, are only tested.
- Nothing proves that jobs come at all. When they come, and that any fair one may be picked, are only tested.
- The proofs cover the rules, and not how the page uses or draws them. So it's only tested that the page starts each day as the switch says, leaves that day alone if another tab flips the switch, keeps the day that was left in a tea break, counts only a finished day toward a best, and saves the bests and reads them back.
- A shut day can't be started, but only part of that is proved: starting a day waits for a check to pass, in [game.stet](site/src/game.stet). That this check goes by the saved bests, and that every button uses it, are only tested.
- The proofs don't rule out a crash or a hang.

### Only tested

All that the proofs take as given is tested, and so are the chart's forecast, the rest of the board's advice, the ranks, the saved bests and switch, the controls and the figures on the page. So are these:

- Given the same presses at the same moments, the rules play exactly the same game, however the day is cut into frames. The page rounds each press to whole frames, so two screens can still differ a little.
- Tuesday offers and pays just what the one-day game did, on three whole days that were recorded from it.
- With the switch off, each of the five days offers and pays just what it did before there was a switch, on one whole day each that was recorded then. Each gentle day has a recorded day too.
- Until it meets its top, a gentle ride turns just as any other does.
- At 1280×800, 1366×650, 390×800, 360×640, 360×560, 375×553, 320×568 and 740×360:
  - No gate, letter or mark covers another gate's or is cut off, and a mark is next to its own gate and clear of any other. That's tried on whole days, and on crowds in which every parcel has a mark.
  - No edge or line runs through a gate's letter, however thin the gate, and a pickup's letter looks unlike a delivery's.
  - No gauge or button covers a waiting parcel, a hoop, the pay or a stop's name, at any tide.
- A mast's hoop allows for the tide as the board does, and gates and hoops allow for a crate.
- At 1280×800, 390×800, 360×640 and 740×360, the days, the switch and the Start button show without scrolling, and no button or gauge covers another, the chart or a stop's name. The tea break's three buttons show whole, and "Gentle" leaves room for three express parcels' seconds. No hoop covers the Clock Tower's name.
- Space presses no button if it's still held when play stops, or is tapped just after dark.
- The page's clock keeps time at 60 and 144 frames a second, and a stall costs at most a quarter of a second.
- The game pauses, and lets go of the motor, when you leave its tab or its window.
- The motor is held only during play, and the results come only after dark. These two are checked after every event of every page test.

Tests read back a few pixels of the parcels, hoops, masts, a flooded quay, both kinds of gate and their letters, the marks for express and crates, the streak zone and the chart's grey, and read the pay that's written at a handover. The rest of the picture was checked by eye, and nothing checks how the music sounds.

### Checked as it runs

The ride panics if it's told to coast before dark.

## Known limits

- High contrast shows the wrong stars and legend: three stars whatever a day earned, and one sign for both pickups and deliveries.
- A phone doesn't say why a parcel has no gate, since it has no board.
- A late tap can skip the results, whose buttons open where a phone's player has been tapping. The best is saved by then.
- A narrow board shortens names. The stamp still has the addressee's initial.
- Gates that come together stand in a row, so one can be judged before it seems to reach the dot.
- Space flips the "Gentle ride" switch while that has the focus, and doesn't start the day.

## Where the brief and the ticket were silent

- The chart only shows the chairs that will take a parcel.
- Gates that would cover each other, with their letters and marks, stand in a row. A mark stands on its gate, or hangs under it at the top of the chart. If a row would back up past the dot, as it can on a small chart when nearly every parcel has a mark, the gates are drawn narrower, with smaller letters and marks.
- A gate that's thinner than its letter shows its speeds on either side of it. A pickup's letter is colored on a dark patch, and a delivery's is dark on a colored one.
- A chair can hand over one parcel and grab another in the same pass.
- Jobs never expire. Two are open at dawn, and there's room for one more every 15 seconds, up to the day's limit. If there's room, one comes every two seconds until dark, with at most one waiting at each stop.
- Chairs don't collide with anything, and the ride never quite stops.
- The game pauses when you leave its window. On a tall or a short screen, the board of jobs is left out to make room for the chart, and an express parcel's seconds show beside the day's name.
- An express parcel is round with a bolt, and keeps that look once it's late. A crate is square with crossed planks.
- A waiting parcel with no gate says "Chairs full" if emptying the chairs would give it one. Otherwise it says "Wait for tide" if a chair that's free for it would reach it at some tide of that day, and "Chairs full" if none would.
- From the tea break, the title keeps the day that was left as its choice, if that's still open. After a reload, or from the results, the choice starts afresh. A shut day can't be chosen, and a day that was finished with no coins has no best.
- On a gentle day a gate ends at 75%, and one that lies wholly above isn't shown. Near Friday's high water, chair 1 would need more than that for Kittiwake, so the board says "Wait for tide".
- The switch is the same in every tab. A demonstration follows a flip in another tab too.
- Friday's high water covers the quays, which changes nothing in play.

## The code

| In site/src | |
|-|-|
| rules/ | The game as plain values and functions, with no vars or views. Start at shift.stet. ledger.stet and passes.stet are only for its claims. |
| drawing/ | The two canvases. scene.stet draws the harbor, and chart.stet the gates. |
| game.stet, saved.stet, sound.stet | The page's state, what it saves, and the organ. |
| seeds.stet | Each day's seed, which a page test can choose. |
| app.stet and the rest | The views and the controls. |

It uses Stet's look with its switch, icons, dialogs, tabs, shortcuts and tooltips. The motor's keys are handled by hand, since widgets/shortcuts doesn't hear a key being let go. The jobs are a plain list and not an extra/data_table, since they're a few one-line tickets with nothing to sort, filter or select. Pay is drawn where it's earned and not in widgets/toasts, which would cover the controls.
