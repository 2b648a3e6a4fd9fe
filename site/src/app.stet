// The page: the harbor on one side, and the operator's booth on the other.
import browser
import ./booth
import ./controls { HoldArea, MotorButton }
import ./drawing/scene
import ./game
import ./gauges

view Page() {
  <main
    class="dark phase-{game.phase.name}"
    on.keydown={controls.press_key(event)}
    on.keyup={controls.release_key(event)}
  >
    <div class="stage">
      <Harbor/>
      <div class="top-bar">
        if game.phase != :title {
          <gauges.Takings/>
          <gauges.TimeLeft/>
        }
      </div>
      <gauges.Tide/>
    </div>
    <div class="booth">
      if game.phase == :title {
        <Welcome/>
      } else {
        <booth.Chart/>
        <booth.Jobs/>
        <MotorButton/>
      }
    </div>
  </main>
}

view Harbor() {
  <HoldArea class="harbor">
    <canvas
      id="harbor"
      role="img"
      aria-label="A swing ride, in a ring of boats and buildings"
      on.mount={
        loop {
          _ = await Window.next_frame()
          scene.draw(element, game.today, game.coming, game.recent, game.seconds)
        }
      }
    ></canvas>
  </HoldArea>
}

view Welcome() {
  <h1>"Swing Chair Delivery"</h1>
  <p>"The harbor's mail goes by fairground ride, and today you're at the motor."</p>
  <ol class="lessons">
    <li>
      <b>"Hold"</b>
      " Space, the mouse or a finger to fling the chairs out and up. Let go, and they sink."
    </li>
    <li>
      <b>"Steer the gold dot"</b>
      " through the gates below. Each gate is a chair meeting a masthead or a rooftop."
    </li>
    <li>
      <b>"String handovers together,"</b>
      " each within two seconds of the last, for up to five times the pay. Mind the tide: it moves the masts."
    </li>
  </ol>
  <booth.Chart/>
  <button class="primary start" autofocus on.click={game.start()}>"Start the shift"</button>
}
