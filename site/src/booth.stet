// The operator's instruments: the chart of what's coming round, and the board of jobs.
import browser
import icons { Icon }
import ./controls { HoldArea }
import ./drawing/chart
import ./drawing/color
import ./drawing/livery
import ./game
import ./rules/forecast { Advice }
import ./rules/post { Parcel }

// The countdowns here stand in for the board's, on a screen that has no room for it.
pub view Today() {
  <header class="today">
    <div class="day-name"><h2>{game.today.day.title}</h2><GentleBadge/></div>
    for id, parcel in game.today.post.parcels key id {
      seconds = game.today.express_seconds_left(parcel) else continue
      <span class="countdown" class.aboard={parcel.place is :aboard(_)}>
        <Stamp parcel={parcel}/>
        <span class="sr-only">"Express for {parcel.to.title}: "</span>
        <b>"{seconds} s"</b>
      </span>
    }
  </header>
}

pub view GentleBadge() {
  if game.today.pace() == :gentle { <span class="gentle">"Gentle"</span> }
}

pub view Chart() {
  <section class="chart">
    <header>
      <h2>"Coming round"</h2>
      <span class="legend">"pickup"</span>
      <span class="legend solid">"delivery"</span>
      <span class="legend zone">"streak"</span>
    </header>
    <HoldArea class="plot">
      <canvas
        id="chart"
        role="img"
        aria-label="The ride is at {game.today.motor.speed() / 10}% of its speed range"
        on.mount={
          loop {
            _ = await Window.next_frame()
            chart.draw(element, game.today, game.coming, game.recent, game.seconds)
          }
        }
      ></canvas>
    </HoldArea>
  </section>
}

pub view Jobs() {
  <section class="jobs">
    <h2>"Jobs"</h2>
    <ul>
      for id, parcel in game.today.post.parcels key id {
        if not parcel.is_open() { continue }
        advice = forecast.advise(game.today, game.coming, id, game.today.motor.speed())
        <Job parcel={parcel} advice={advice}/>
      }
    </ul>
    if game.today.delivered_count() == game.today.post.parcels.size {
      <p>"All delivered, for now."</p>
    }
  </section>
}

view Job(parcel: Parcel, advice: Advice) {
  <li class.aboard={parcel.place is :aboard(_)}>
    <Stamp parcel={parcel}/>
    <div class="job">
      <div class="route">
        if parcel.place is :aboard(chair) { "Chair {chair.number}" } else { "{parcel.from.title}" }
        " → "
        <b>{parcel.to.title}</b>
      </div>
      if parcel.kind != :plain {
        <div class="kind">
          {parcel.kind.title}
          if game.today.express_seconds_left(parcel) is some(seconds) { ", {seconds} s left" }
        </div>
      }
    </div>
    <span class="fee"><Icon name={icons.coins}/>"{game.today.fee_for(parcel)}"</span>
    <span class="advice advice-{advice.name}">
      if game.today.is_over() { "Too late" } else { "{advice.label}" }
    </span>
  </li>
}

view Stamp(parcel: Parcel) {
  (red, green, blue) = color.channels(livery.hue(parcel.to))

  <span
    class="stamp stamp-{parcel.kind.name}"
    aria-hidden="true"
    style.color="rgb({red} {green} {blue})"
  >
    <span>{livery.letter(parcel.to)}</span>
    match parcel.kind {
      :plain => {}
      :express => <i><Icon name={icons.zap}/></i>
      :crate => <i></i>
    }
  </span>
}
