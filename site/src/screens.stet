// What's shown before a shift, during a break and at the end.
import widgets/dialog
import widgets/shortcuts
import ./booth
import ./controls
import ./days
import ./game
import ./rules/day { Day }
import ./rules/rank
import ./saved

pub view Welcome() {
  <h1>"Swing Chair Delivery"</h1>
  <p class="pitch">"The harbor's mail goes by fairground ride, and today you're at the motor."</p>
  <days.Choice/>
  <GentleSwitch/>
  <button class="primary start" autofocus on.click={game.start(game.today.day)}>
    "Start the shift"
  </button>
  <Lessons/>
  <booth.Chart/>
}

view GentleSwitch() {
  <label class="gentle-switch">
    <input
      type="checkbox"
      role="switch"
      checked={saved.pace == :gentle}
      on.change={saved.set_gentle(checked)}
    />
    "Gentle ride"
  </label>
}

view Lessons() {
  <ol class="lessons">
    <li>
      <b>"Hold"</b>
      " Space, the mouse or a finger to fling the chairs out and up. Let go, and they sink."
    </li>
    <li>
      <b>"Steer the gold dot"</b>
      " through the chart's gates. Each gate is a chair meeting a masthead or a rooftop."
    </li>
    <li>
      <b>"String handovers together,"</b>
      " each within two seconds of the last, for up to five times the pay. Mind the tide: it moves the masts."
    </li>
  </ol>
}

pub view Paused() {
  <dialog.Dialog
    class="tea-break"
    aria-label="Paused"
    on.close={game.resume()}
    on.keydown={controls.press_key(event)}
  >
    <h2>"Tea break"</h2>
    <Lessons/>
    <shortcuts.Sheet commands={controls.commands}/>
    <footer>
      <button on.click={game.leave_day()}>"Back to the title"</button>
      <button on.click={game.start(game.today.day)}>"Start over"</button>
      <button class="primary" autofocus on.click={game.resume()}>"Back to work"</button>
    </footer>
  </dialog.Dialog>
}

// The player may still be tapping away, so the focus starts on no button, and a click outside does
// nothing.
pub view Results() {
  (day, coins) = (game.today.day, game.today.till.coins)
  earned = rank.earned_by(coins)
  following = saved.progress.open_day_after(day)

  <dialog.AlertDialog class="results" aria-label="{day.title} is over" on.close={game.show_title()}>
    <div class="day-name"><booth.GentleBadge/><p class="day">"{day.title} is over"</p></div>
    <days.Stars coins={coins}/>
    <h2 tabindex="-1" autofocus>{earned.title}</h2>
    <dl>
      <div><dt>"Coins"</dt><dd>{coins.with_commas()}</dd></div>
      <div><dt>"Delivered"</dt><dd>"{game.today.delivered_count()}"</dd></div>
      <div><dt>"Best streak"</dt><dd>"×{game.today.till.best_streak}"</dd></div>
    </dl>
    if game.is_new_best {
      <p class="best">"That's your best {day.title} yet!"</p>
    } else {
      <Best day={day}/>
    }
    if rank.next_above(coins) is some(next) {
      <p class="goal">"Earn {next.coins.with_commas()} coins in a day to make {next.title}."</p>
    }
    <div class="onward">
      if following is some(next) {
        <button class="primary start" on.click={game.start(next)}>"On to {next.title}"</button>
      }
      <button class.primary={following is none} on.click={game.start(day)}>
        "Work {day.title} again"
      </button>
      <button on.click={game.show_title()}>"Back to the title"</button>
    </div>
  </dialog.AlertDialog>
}

view Best(day: Day) {
  best = saved.progress.best(day)

  if best > 0 {
    <p class="best">"Your best {day.title}: {best.with_commas()} coins"</p>
  }
}
