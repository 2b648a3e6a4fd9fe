import browser
import ./drawing/scene
import ./rules/shift { Shift }

view Page() {
  <main>
    <canvas
      id="harbor"
      role="img"
      aria-label="The harbor"
      on.mount={scene.draw(element, Shift(1), 0.0)}
    ></canvas>
  </main>
}
