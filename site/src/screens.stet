// What's shown before a shift, during a break and at the end.
import widgets/dialog
import widgets/shortcuts
import ./booth
import ./controls
import ./game

pub view Welcome() {
  <h1>"Swing Chair Delivery"</h1>
  <p>"The harbor's mail goes by fairground ride, and today you're at the motor."</p>
  <Lessons/>
  <booth.Chart/>
  <button class="primary start" autofocus on.click={game.start()}>"Start the shift"</button>
}

view Lessons() {
  <ol class="lessons">
    <li>
      <b>"Hold"</b>
      " Space, the mouse or a finger to fling the chairs out and up. Let go, and they sink."
    </li>
    <li>
      <b>"Steer the gold dot"</b>
      " through the gates below. Each gate is a chair meeting a masthead or a rooftop."
    </li>
    <li>
      <b>"String handovers together,"</b>
      " each within two seconds of the last, for up to five times the pay. Mind the tide: it moves the masts."
    </li>
  </ol>
}

pub view Paused() {
  <dialog.Dialog aria-label="Paused" on.close={game.resume()} on.keydown={controls.press_key(event)}>
    <h2>"Tea break"</h2>
    <Lessons/>
    <shortcuts.Sheet commands={controls.commands}/>
    <footer>
      <button on.click={game.start()}>"Start over"</button>
      <button class="primary" autofocus on.click={game.resume()}>"Back to work"</button>
    </footer>
  </dialog.Dialog>
}
