// The page: the harbor on one side, and the operator's booth on the other.
import browser
import widgets/tooltips
import ./booth
import ./controls { HoldArea, MotorButton }
import ./drawing/scene
import ./game
import ./gauges
import ./screens
import ./seeds { RandomSeeds, Seeds }

with Seeds = RandomSeeds {}

view Page() {
  <main
    class="dark phase-{game.phase.name}"
    on.keydown={controls.press_key(event)}
    on.keyup={controls.release_key(event)}
  >
    <div class="stage">
      <Harbor/>
      <div class="top-bar">
        if game.phase != :title {
          <gauges.Takings/>
          <gauges.TimeLeft/>
          <controls.PauseButton/>
        }
        <controls.MuteButton/>
      </div>
      <gauges.Tide/>
    </div>
    <div class="booth">
      if game.phase == :title {
        <screens.Welcome/>
      } else {
        <booth.Today/>
        <booth.Chart/>
        <booth.Jobs/>
        <MotorButton/>
      }
    </div>
    if game.phase == :paused { <screens.Paused/> }
    if game.phase == :results { <screens.Results/> }
    <tooltips.Tooltips/>
  </main>
}

view Harbor() {
  <HoldArea class="harbor">
    <canvas
      id="harbor"
      role="img"
      aria-label="A swing ride, in a ring of boats and buildings"
      on.mount={
        loop {
          _ = await Window.next_frame()
          scene.draw(element, game.today, game.coming, game.recent, game.seconds)
        }
      }
    ></canvas>
  </HoldArea>
}
