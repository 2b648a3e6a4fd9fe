# Swing Chair Delivery

Swing Chair Delivery is a one-button game in a web page. A fairground swing ride carries a harbor's mail between eight stops, which are four masts and four roofs. You run its motor, and the faster it turns, the farther out and up its six chairs fly. A chair that passes close to a stop picks up or delivers a parcel, and earns you coins. You work from Monday to Friday, and each day lasts three minutes, from dawn to the fireworks.

The game is written in Stet, whose pages are experimental. It has only been tried in Chromium.

## Make your first pickup

1. Run `stet run` in this folder, and open the address that it prints.
2. Click "Start the shift". Monday begins, and a parcel marked D is waiting on the Bakery's roof. It's for a boat named Dolly.
3. Hold Space for about a second, until the gold dot on the right is level with the two boxes marked D. Then tap Space to keep it there.
4. Within ten seconds, one of those boxes reaches the dot. A chair grabs the parcel, and your coins go from 0 to 2.

## How to play

To drive the motor, hold Space or ↑, or press on the harbor, the chart or the red button. Let go, and the chairs sink. P pauses the game, and M mutes it.

- **The title** is the first screen, where you choose a day. Behind it runs **the demonstration**, in which a computer player, **the pilot**, works that day.
- A **job** is a parcel to take from its sender to its addressee, whose color and initial it bears. It's **open** until it's delivered. A **handover** is a pickup or a delivery.
- **The chart** shows your speed as a gold dot, which you steer through **gates**. Each gate is a chair's next meeting with a stop, and spans the speeds that would make a handover there.
- A **hoop** round a stop in the harbor lights up when its next chair is on course.
- **The board**, under the chart, lists the open jobs with their fees, and gives advice such as "Faster" or "Steady".
- **The tea break** is the pause screen, and **the results** sum up a day after the fireworks.

| Day | Tide | Most open jobs | Every third job |
|-|-|-|-|
| Monday | none | 5 | plain |
| Tuesday | ±1 m | 7 | plain |
| Wednesday | ±1 m | 7 | express |
| Thursday | ±1 m | 7 | crate |
| Friday | ±2 m | 7 | express and crate in turn |

All other jobs are plain. The title's "Gentle ride" switch makes a **gentle day**, which has a lower top speed.

## The rules

A proved rule holds on every day, gentle or not, whatever the player does, within the bounds under "Where the proofs stop". A rule that's only tested has been tried on some cases.

### Chairs and parcels

A chair is **close enough** to a stop if it passes within 1.6 m. It **reaches** the stop if some speed, up to that day's top, brings it close enough. The **ordinary tides** are those from −1 m to +1 m, whatever the day.

These rules are proved:

- **A chair carries at most one parcel, and gives it only to its addressee.**
- **Every parcel is in exactly one place:** with its sender, on a chair or with its addressee. It never expires, gets lost, changes its kind or address, goes back a stage or moves to another chair.
- A chair that passes its parcel's addressee delivers if, and only if, it's close enough.
- A chair that passes a waiting parcel grabs it if, and only if, it's close enough, has room and, loaded with it, reaches the addressee at all ordinary tides. It can deliver one parcel and grab another in the same pass. Nothing else moves a parcel.
- A crate makes its chair fly 1.2 m lower, and no other parcel does. A pickup is always judged by where the empty chair flies.
- The masts rise and fall by just as much as the tide, which stays within the table's limits. The roofs stay put.
- No chair passes a stop unnoticed, however slow the screen. The ride never stands still, and each pass is judged by the tide and the speed of its own millisecond.
- The day's clock counts each millisecond that's played, and stops at three minutes. After that, nothing is offered, changes hands or is paid for.

It's only tested that the tide comes in twice a day, and that the same presses at the same moments play the same game, however the day is cut into frames. The page rounds each press to whole frames, so two screens can still differ a little. Chairs don't collide with anything, and Friday's high water covers the quays without changing the play.

### Jobs

These rules are proved:

- **A job is offered only if a single chair reaches both ends,** the sender empty and the addressee loaded, at all ordinary tides and at the tide of that moment. Any such job between two stops is fair to offer, unless its sender already has a parcel waiting.
- At most two jobs are open at dawn, and one more for every 15 seconds, up to the table's limit. Each is posted before the day ends, and is of the kind that the table gives.

Nothing proves that jobs come at all. It's only tested that two are open at dawn, that another comes every two seconds if there's room, and that any fair one may be picked. If no job of the kind that's due is fair, none comes then.

### Pay

These rules are proved:

- A pickup's fee is 2 coins.
- A plain delivery's fee is 20, less one for every three seconds since the job was posted, and never less than 10.
- An **express** parcel's fee is 50 if it's delivered within 15 seconds of posting, and a plain one's after that. A **crate**'s fee is twice a plain one's.
- A handover pays its fee times the **streak**. That grows by one, up to 5, with a handover within two seconds of the last, and otherwise starts again at 1.
- Each pickup and each delivery is paid for just once, and the day's coins are the sum of those payments.

The ranks are only tested. An Apprentice becomes a Courier at 400 coins in a day, a Postmaster at 1,200 and a Harbor Legend at 2,400, with a star for each step.

### The board's advice

These rules are proved:

- A waiting parcel never says "Wait for tide" if an empty chair would fetch it, at the tide that the chair will find there. If that parcel has no gate, it says "Chairs full".
- No waiting parcel says "Wait for tide" except on Friday.

The rest is only tested. Any other parcel with no gate says "Wait for tide" if the chair that has it, or one that's free for it, would reach its stop at some tide of that day, and "Chairs full" if none would. A parcel on a chair, too, waits for the tide only on Friday.

### A gentle day

It's proved that **a gentle day's speed never goes above 75%** of the full range, and that a day stays gentle, or not, from its start to its end. The rest is only tested:

- The switch starts off, and is the same in every tab. A day is gentle if the switch is on when it starts, by whichever button. The demonstration starts afresh whenever the switch is flipped, in any tab.
- Below 75% the ride behaves as on any other day, and at 75% letting go answers at once. The tide, fees, streaks and ranks are the same, and the coins count toward the day's one best.
- The chart keeps its scale, and greys out the speeds above 75%. A gate ends there, and one that lies wholly above isn't shown. Play and the results say "Gentle" beside the day's name.
- Chairs reach less, so there are fewer routes. No job goes either way between the Lighthouse and the Inn or Marigold, no crate goes to the Lighthouse or Kittiwake, and no crate goes from the Lighthouse to the Clock Tower. Every other route is kept.
- Chair 3 leaves a parcel for the Lighthouse alone, since it would need 77%. Near Friday's high water, chair 1 needs over 75% for Kittiwake, so its parcel has to wait for the tide.

### The week, and what's saved

A day's **best** is the most coins that it has been finished with. These rules are proved:

- Monday and Tuesday are always open. A later day is open just when the day before has a best of 400 or more.
- Finishing a day raises its best to its coins, if that's more, and changes no other best. So a best never falls, and an open day never shuts.
- When the title's choice starts afresh, it's the first open day with a best under 400, or else Friday.

The rest is only tested:

- The choice starts afresh after a reload, and after the results. From the tea break, the title keeps the day that was left, if that's still open.
- A shut day can't be chosen or started. It's proved that starting waits for a check, but not that the check goes by the saved bests, or that every button uses it.
- A day counts as soon as its clock runs out, and one with no coins has no best. A reload drops an unfinished day, and so do "Start over" and "Back to the title" in the tea break. The demonstration earns no best, and begins again at dark.
- The browser remembers each day's best, the switch and whether the sound is off. A best that was saved by the older, one-day game is Tuesday's. A save that can't be read is passed over.

### The page

None of this is proved. It's tested, apart from some of the look:

- The game pauses, and lets go of the motor, when you leave its tab or its window. The motor is held only during play, and the results come only after dark. Space presses no button if it's still held when play stops, or is tapped just after dark.
- The clock keeps time at 60 and 144 frames a second, and a stall costs at most a quarter of a second. The clock is red for the last ten seconds.
- The chart shows only the chairs that will take a parcel. Gates and hoops allow for a crate's weight, and for the tide that the chair will find.
- An express parcel is round, with a bolt for its **mark**, even once it's late. A crate is square, and its mark is crossed planks. A mark stands on its gate, or hangs under it at the top of the chart.
- A pickup's gate is hollow, and its letter is colored on a dark patch. A delivery's is solid, and its letter is dark. A gate that's thinner than its letter shows its speeds on either side of it.
- If a crowd of gates would back up past the dot, they're drawn narrower, with smaller letters and marks.
- A tall or a short screen has no board, and shows an express parcel's seconds beside the day's name. "Gentle" leaves room there for three of them.

The layout is tested in windows of 1280×800, 1366×650, 390×800, 360×640, 360×560, 375×553, 320×568 and 740×360:

- No gate, letter or mark covers another gate's or is cut off, and a mark is next to its own gate and clear of any other. No edge or line runs through a letter.
- The days, the switch and the buttons show without scrolling, in the tea break too.
- No button or figure covers another, the chart, a waiting parcel, a hoop, the pay or a stop's name, at any tide. In four of those windows, it's also tested that no hoop covers the Clock Tower's name.

## Where the proofs stop

- The proofs take as given where an empty chair flies and how fast the ride turns at each speed, where the stops are, what the tide is at each moment, and how the speed follows the button below its top. The advice's proof also takes as given when each chair will next pass a stop. All of that is only tested, and so is that the gates foretell the handovers.
- The proofs cover the rules, and not how the page uses or draws them. Tests read back the page's figures, the pay that's written at a handover, and a few pixels of the harbor and the chart. The rest of the picture was checked by eye, and nothing checks how the music sounds.
- The proofs don't rule out a crash or a hang. One rule is checked as the game runs, which panics if the ride is told to wind down before dark.

Tests also replay 13 recorded days, including each day both gentle and not, so that a change in jobs or pay gets noticed.

## Known limits

- High contrast shows three stars whatever a day earned, and the chart's legend has one sign for both pickups and deliveries.
- A phone doesn't say why a parcel has no gate, since it has no board.
- A late tap can skip the results, whose buttons open where a phone's player has been tapping. The best is saved by then.
- A narrow board shortens names, though each job still shows its addressee's initial.
- Gates that come together, and would cover each other, stand in a row, so one can be judged before it seems to reach the dot.
- Space flips the "Gentle ride" switch while that has the focus, and doesn't start the day.

## Working on the code

`stet run --watch` rebuilds the page as you edit, and `stet prove` proves the rules. `stet test` runs the tests, which need Chromium and take several minutes.

| In site/src | What it holds |
|-|-|
| rules/ | The game is here, as plain values and functions with their claims. Start at shift.stet. ledger.stet and passes.stet are only for its claims. |
| drawing/ | scene.stet paints the harbor. chart_layout.stet places the gates, and chart.stet paints them. |
| game.stet, saved.stet, sound.stet, seeds.stet | These hold the page's state, its saves, the music and each day's random seed. |
| app.stet and the other views | A view's styles are in the .css file of the same name, or else in site/style.css. |
| The .tests files | Each is named for the module or the rule that it tests. They share helpers.tests, driving.tests, pixels.tests and rules/players.tests. |

The page uses Stet's look, with its switch, icons, dialogs, tabs, shortcuts and tooltips. The motor's keys are handled by hand, since widgets/shortcuts doesn't hear a key being let go. The board is a plain list and not an extra/data_table, since it has nothing to sort, filter or select. Pay is drawn where it's earned and not in widgets/toasts, which would cover the controls.
