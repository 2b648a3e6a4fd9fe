// The title's choice of a day, with each one's best or what opens it.
import icons { Icon }
import widgets/tabs
import ./game
import ./rules/day { Day }
import ./rules/rank
import ./rules/week
import ./saved

table summary(day: Day) -> Str {
  :monday    => "A quiet start: no tide, plain parcels and five jobs at most."
  :tuesday   => "The tide moves the masts a meter each way, with up to seven jobs."
  :wednesday => "Every third job is express: 50 coins if it's delivered in 15 seconds."
  :thursday  => "Every third job is a crate: double the fee, but its chair flies lower."
  :friday    => "Express, crates and a two-meter tide. You may have to wait for the water."
}

pub view Choice() {
  shut = Day.all.filter(day => not saved.progress.is_open(day)).map(day => Int(day))

  <tabs.Tabs
    id="days"
    class="days"
    aria-label="The day to work"
    items={Day.all}
    selected={game.today.day}
    disabled={shut}
    on.select={game.choose(value)}
  >
    view label(day) { <Tile day={day}/> }
  </tabs.Tabs>
  <tabs.Panel id="days" class="summary">{summary(game.today.day)}</tabs.Panel>
}

view Tile(day: Day) {
  best = saved.progress.best(day)

  <b>{day.title}</b>
  if not saved.progress.is_open(day) and week.opener_of(day) is some(opener) {
    <small>"Earn {week.coins_to_open}"</small>
    <small>"on {opener.title.first_bytes(3)}"</small>
  } else {
    <Stars coins={best}/>
    <small>
      if best > 0 { "{best.with_commas()}" } else { "No best" }
    </small>
  }
}

pub view Stars(coins: Int) {
  earned = Int(rank.earned_by(coins))

  <span class="stars" role="img" aria-label="{earned} of 3 stars">
    for star in 1..=3 {
      <span class.is-earned={star <= earned}><Icon name={icons.star}/></span>
    }
  </span>
}
