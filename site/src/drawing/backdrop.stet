// The sky, the far shore and the sea.
import math { pi }
import ./camera { Frame }
import ./color { cream, lamplight, mix, white }
import ./daylight { Daylight }
import ./pen { Pen }

const horizon = -13.5
const house_colors = [0xf6e3c5, 0xf0b9a0, 0xcfe0e3, 0xf3d28b, 0xe8c4d0]

// A number from 0 to 1 that looks random, but is the same in every frame.
pub fn scatter(index: Int, salt: Int) -> F64 {
  ((F64(index) * 12.9898 + F64(salt) * 78.233).sin() * 43758.5453).floor_mod(1.0)
}

pub fn draw(pen: Pen, frame: Frame, time_of_day: F64, seconds: F64) {
  now = daylight.at(time_of_day)
  pen.bright()
    .wash(now.sky, now.horizon, (frame.left, frame.top), frame.width, horizon - frame.top + 0.2)
  stars(pen.bright().faded(now.lamps * 2.0 - 1.0), frame, seconds)
  sun_and_moon(pen.bright(), time_of_day)
  clouds(pen.faded(0.75 - now.lamps * 0.5), frame, seconds)
  hills(pen, frame, now)
  town(pen, frame, now)
  sea(pen.bright(), frame, now, seconds)
  gulls(pen.faded(1.0 - now.lamps), seconds)
}

fn stars(pen: Pen, frame: Frame, seconds: F64) {
  if pen.opacity == 0.0 { return }
  for star in 0..70 {
    at = (
      frame.left + scatter(star, 1) * frame.width,
      frame.top + scatter(star, 2) * (horizon - 4.0 - frame.top),
    )
    pen.faded(0.65 + 0.35 * (seconds * 2.0 + F64(star)).sin())
      .disc(white, at, 0.04 + scatter(star, 3) * 0.06)
  }
}

fn sun_and_moon(pen: Pen, time_of_day: F64) {
  arc = pi * (0.14 + time_of_day * 1.12)
  sun = (-15.0 * arc.cos(), horizon - 15.0 * arc.sin())
  pen.faded(0.7).glow(0xffe7b0, sun, 8.0)
  pen.disc(0xfff6d8, sun, 1.7)

  moon = (-11.0, horizon + 2.0 - (time_of_day - 0.7) * 42.0)
  if time_of_day < 0.7 { return }
  pen.faded((time_of_day - 0.7) * 1.2).glow(0xcfdcff, moon, 5.5)
  pen.disc(0xf2f2e6, moon, 1.3)
  pen.disc(0xd9dbd4, (moon.0 - 0.4, moon.1 - 0.3), 0.32)
  pen.disc(0xd9dbd4, (moon.0 + 0.45, moon.1 + 0.45), 0.22)
}

fn clouds(pen: Pen, frame: Frame, seconds: F64) {
  for cloud in 0..6 {
    drift = (F64(cloud) / 6.0 + seconds * (0.002 + scatter(cloud, 4) * 0.002)).floor_mod(1.0)
    at = (frame.left - 6.0 + drift * (frame.width + 12.0), horizon - 6.5 - scatter(cloud, 5) * 7.5)
    pen.placed(at, scale: 0.6 + scatter(cloud, 6) * 0.6, () => {
      pen.box(white, (-4.0, 0.0), 8.0, 0.9, rounding: 0.45)
      pen.box(white, (-2.6, -0.8), 4.4, 0.8, rounding: 0.4)
    })
  }
}

// The land falls away behind the ride, where the harbor opens to the sea.
fn ridge(x: F64, height: F64) -> F64 {
  rise = ((x.abs() - 2.5) / 16.0).clamp(0.0, 1.0)
  horizon - height * (rise * pi / 2.0).sin() * (1.0 + 0.18 * (x * 0.31 + height).sin())
}

fn hills(pen: Pen, frame: Frame, now: Daylight) {
  for (height, haze) in [(5.2, 0.62), (3.0, 0.3)] {
    crest = List.filled_by(61, step => {
      x = frame.left + frame.width * F64(step) / 60.0
      (x, ridge(x, height))
    })

    pen.shape(
      mix(0x3f8a66, mix(now.sky, now.horizon, 0.6), haze),
      crest + [(frame.left + frame.width, horizon + 0.1), (frame.left, horizon + 0.1)],
    )
  }
}

fn town(pen: Pen, frame: Frame, now: Daylight) {
  for house in -36..36 {
    x = F64(house) * 1.25 + scatter(house, 7) * 0.4
    if x.abs() < 7.0 or x.abs() > frame.width / 2.0 + 2.0 { continue }
    pen.placed((x, horizon + (ridge(x, 3.0) - horizon) * scatter(house, 8) * 0.7), () => {
      pen.box(mix(house_colors[house.floor_mod(5)], now.horizon, 0.3), (-0.42, -0.7), 0.84, 0.7)
      pen.shape(mix(0xb0553f, now.horizon, 0.3), [(-0.55, -0.68), (0.0, -1.1), (0.55, -0.68)])
      pen.bright().box(mix(0x7d8fa0, lamplight, now.lamps), (-0.1, -0.5), 0.2, 0.26)
    })
  }
}

fn sea(pen: Pen, frame: Frame, now: Daylight, seconds: F64) {
  depth = frame.top + frame.height - horizon
  reflected = mix(now.sky, now.horizon, 0.55)
  pen.wash(mix(now.sea, reflected, 0.65), now.sea, (frame.left, horizon), frame.width, depth)
  for wave in 0..80 {
    near = scatter(wave, 9).powi(2)
    swell = seconds * 0.9 + F64(wave)
    x = frame.left + scatter(wave, 10) * frame.width + swell.cos() * 0.4
    y = horizon + 0.4 + near * depth
    pen.faded(0.13 + 0.12 * swell.sin())
      .line(cream, 0.07 + near * 0.08, [(x, y), (x + 0.8 + near * 1.6, y)])
  }
}

fn gulls(pen: Pen, seconds: F64) {
  for gull in 0..4 {
    lap = seconds * 0.07 + F64(gull) * 1.9
    flap = (seconds * 5.0 + F64(gull)).sin() * 0.2
    pen.placed((lap.cos() * 20.0, -22.5 + (lap * 2.3).sin() * 2.5), () => {
      pen.line(white, 0.11, [(-0.6, flap), (-0.25, -0.2), (0.0, 0.0), (0.25, -0.2), (0.6, flap)])
    })
  }
}
