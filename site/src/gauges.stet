// The figures that float over the harbor.
import icons { Icon }
import ./game
import ./rules/harbor { is_tide_rising }
import ./rules/shift { shift_ms }
import ./rules/till { streak_gap_ms }

live seconds_left = (shift_ms - game.today.time_ms).ceil_div(1000)
live streak = game.today.till.streak_at(game.today.time_ms)

pub view Takings() {
  left_ms = game.today.till.streak_left_ms(game.today.time_ms)

  <div class="takings">
    <p class="gauge coins">
      <Icon name={icons.coins}/>
      <b>{game.today.till.coins.with_commas()}</b>
      <span class="sr-only">"coins"</span>
    </p>
    if @streak > 1 and not game.today.is_over() {
      <p class="gauge streak" style.background-size="{left_ms * 100 / streak_gap_ms}% 100%">
        "×{@streak} streak"
      </p>
    }
  </div>
}

pub view TimeLeft() {
  <p class="gauge clock" class.is-late={@seconds_left <= 10} role="timer">
    <Icon name={icons.timer}/>
    "{@seconds_left / 60}:{(@seconds_left % 60).zero_pad(2)}"
  </p>
}

pub view Tide() {
  <p class="gauge tide" class.on-title={game.phase == :title}>
    <Icon name={icons.anchor}/>
    "Tide {in_meters(game.today.tide())}, "
    if game.today.day.high_tide == 0 {
      "still"
    } else if is_tide_rising(game.today.time_ms) {
      "rising"
    } else {
      "falling"
    }
  </p>
}

fn in_meters(tide: harbor.Tide) -> Text {
  tenths = (tide.abs() + 5) / 10
  sign = if tenths == 0 { "" } else if tide > 0 { "+" } else { "−" }
  "{sign}{tenths / 10}.{tenths % 10} m"
}

expect in_meters(-100) == "−1.0 m" and in_meters(-4) == "0.0 m" and in_meters(45) == "+0.5 m"
