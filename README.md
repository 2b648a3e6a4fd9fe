# Swing Chair Delivery

A one-button game in a web page. A fairground swing ride carries a harbor's mail, and you run its motor for one three-minute day, from dawn to the fireworks.

    stet run --watch    # serves the page, and prints its address
    stet test           # the page's tests need Chromium
    stet prove

It's written in Stet, whose pages are experimental. It has only been tried in Chromium.

## How to play

- **Hold** Space or ↑, or press on the harbor, the chart or the red button, and the chairs fly out and up. Let go, and they sink. P pauses, and M mutes.
- **Steer the gold dot through the chart's gates.** Each gate is a chair meeting a masthead or a rooftop, and spans the speeds that bring it close enough. In the harbor, a hoop lights up when its next chair is on course. A parcel has its addressee's color and initial.
- A pickup pays 2 coins. A delivery pays 20, less one for every three seconds since it was posted, and never less than 10.
- A handover within two seconds of the last adds to a **streak**, which multiplies the pay by up to five.
- The tide moves the four masts a meter up and down, twice a day. The four roofs stay put.

The browser remembers your best day, and whether the sound is off.

## The rules that it keeps

These are proved, in [post.stet](site/src/rules/post.stet) and [reach.stet](site/src/rules/reach.stet).

- **A chair carries at most one parcel, and gives it only to its addressee.**
- **Every parcel is in exactly one place:** with its sender, on a chair or with its addressee. A grab or a delivery moves one parcel and leaves the rest alone, and a new job only adds one.
- **A job is offered only if a single chair can reach both ends** within the ride's speed range, at every height of the tide.
- No parcel is ever on a chair that can't reach its addressee.
- When a chair passes its parcel's addressee, it hands the parcel over if, and only if, it's close enough.

"Reach" and "close enough" mean within 1.6 m as the chair goes by. The proofs take the positions of the chairs and stops as given.

These are only tested: those positions, noticing that a chair is passing a stop, that every chair that could carry a job is allowed to, and that jobs keep coming. So are the motor, the tide, the streaks, the chart's forecast, the controls and the figures on the page. Of the pay, it's proved only that a delivery's fee is from 10 to 20 coins, and that each payment is added to the total. Tests read a few pixels of the parcels, hoops, masts and gates. The rest of the picture was checked by eye, and nothing checks how the music sounds.

## Where the brief was silent

- An empty chair flies past a parcel that it could never deliver, since it would be stuck with it all day. The chart only shows the chairs that will take one.
- A chair can hand over one parcel and grab another in the same pass.
- Jobs never expire. Two are open at dawn, and up to seven later on, with at most one waiting at each stop.
- Chairs don't collide with anything, and the ride never quite stops.
- The game pauses when you leave its window. On a tall or a short screen, the board of jobs is left out to make room for the chart.

## The code

| In site/src | |
|-|-|
| rules/ | The game as plain values and functions, with no vars or views. Start at shift.stet. |
| drawing/ | The two canvases. scene.stet draws the harbor, and chart.stet the gates. |
| game.stet, saved.stet, sound.stet | The page's state, what it saves, and the organ. |
| app.stet and the rest | The views and the controls. |

It uses Stet's look, icons, dialogs, shortcuts and tooltips. The motor's keys are handled by hand, since widgets/shortcuts doesn't hear a key being let go. The jobs are a plain list and not an extra/data_table, since they're a few one-line tickets with nothing to sort, filter or select. Pay is drawn where it's earned and not in widgets/toasts, which would cover the controls.
