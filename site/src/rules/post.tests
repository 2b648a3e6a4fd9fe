import ./reach { band }

// A pass at mean tide, at a speed that brings the chair close.
fn close_pass(chair: Chair, stop: Stop) -> Pass {
  Pass {
    chair,
    stop,
    tide: 0,
    speed: band(chair, :light, stop, 0, :full)?.slowest else panic("out of reach"),
  }
}

fn places(post: Post) -> List<Place> { post.parcels.map(parcel => parcel.place) }

test "a parcel goes from its sender, by one chair, to its addressee" {
  var post = Post(:full)
  expect post.offer(:plain, :bakery, :dolly, 0, 0)
  expect post.grab(close_pass(:four, :bakery)) == 0
  expect post.grab(close_pass(:five, :bakery)) is none
  expect post.hand_over(close_pass(:four, :lighthouse)) is none
  expect post.hand_over(close_pass(:five, :dolly)) is none
  expect places(post) == [:aboard(:four)]
  expect post.hand_over(close_pass(:four, :dolly)) == 0
  expect post.hand_over(close_pass(:four, :dolly)) is none
  expect places(post) == [:delivered(:dolly)]
}

test "a chair that's a hair too slow misses" {
  var post = Post(:full)
  expect post.offer(:plain, :bakery, :dolly, 0, 0)
  pass = close_pass(:four, :bakery)
  expect post.grab(Pass { ..pass, speed: pass.speed - 1 }) is none
}

test "a full chair leaves a second parcel for an empty one" {
  var post = Post(:full)
  expect post.offer(:plain, :bakery, :lighthouse, 0, 0)
    and post.offer(:plain, :dolly, :lighthouse, 0, 0)
  expect post.grab(close_pass(:four, :bakery)) == 0
  expect post.grab(close_pass(:four, :dolly)) is none
  expect post.grab(close_pass(:five, :dolly)) == 1
  expect places(post) == [:aboard(:four), :aboard(:five)]
}

test "a chair leaves a parcel that it couldn't deliver" {
  var post = Post(:full)
  expect post.offer(:plain, :inn, :lighthouse, 0, 0)
  expect post.grab(close_pass(:one, :inn)) is none
  expect post.grab(close_pass(:three, :inn)) == 0
}

// Chair 4 reaches the bakery at any time, and Albatross's mast only when the tide is high.
test "a chair grabs a parcel that the tide has lifted within its reach" {
  var post = Post(:full)
  expect post.offer(:plain, :albatross, :bakery, 0, 0)
  speed = band(:four, :light, :albatross, 100, :full)?.slowest else panic("out of reach")
  expect post.grab(Pass { chair: :four, stop: :albatross, tide: 0, speed }) is none
  expect post.grab(Pass { chair: :four, stop: :albatross, tide: 100, speed }) == 0
  expect post.hand_over(close_pass(:four, :bakery)) == 0
}

test "no job is offered that needs two chairs, goes nowhere or starts at a busy stop" {
  var post = Post(:full)
  expect not post.offer(:plain, :kittiwake, :albatross, 0, 0)
    and not post.offer(:plain, :inn, :inn, 0, 0)
  expect post.offer(:plain, :inn, :marigold, 0, 0)
    and not post.offer(:plain, :inn, :kittiwake, 0, 0)
  expect places(post) == [:waiting(:inn)]
}

test "a crate for the Clock Tower is left by chair 4, which it would weigh down too far" {
  var post = Post(:full)
  expect post.offer(:crate, :lighthouse, :clock_tower, 0, 0)
  expect post.grab(Pass { chair: :four, stop: :lighthouse, tide: 0, speed: 800 }) is none
  expect post.grab(Pass { chair: :three, stop: :lighthouse, tide: 0, speed: 800 }) == 0
  expect post.load_on(:three) == :heavy and post.load_on(:four) == :light
}

test "some routes suit only a crate, and some only a light parcel" {
  fits = Kind.all.map(kind => {
    (
      Post(:full).can_offer(kind, :bakery, :clock_tower, 0),
      Post(:full).can_offer(kind, :inn, :bakery, 0),
    )
  })

  expect fits == [(true, false), (true, false), (false, true)]
}

test "a gentle ride is offered no job that would take over 75%" {
  (kind, from, to, tide) = each(
    (Kind.plain, Stop.inn, Stop.lighthouse, 0),
    (Kind.express, Stop.lighthouse, Stop.marigold, 0),
    (Kind.crate, Stop.bakery, Stop.lighthouse, 0),
    (Kind.crate, Stop.inn, Stop.kittiwake, 0),
    (Kind.plain, Stop.inn, Stop.kittiwake, 200),
  )
  expect Post(:full).can_offer(kind, from, to, tide)
  expect not Post(:gentle).can_offer(kind, from, to, tide)
}

fn routes(kind: Kind, pace: Pace) -> List<(Stop, Stop)> {
  Stop.all.flat_map(from => {
    Stop.all.filter(to => Post(pace).can_offer(kind, from, to, 0)).map(to => (from, to))
  })
}

test "a gentle day lacks just the routes that README.md lists" {
  kind = each(Kind.all)
  expect routes(kind, :gentle) == routes(kind, :full).filter(((from, to)) => {
    is_lacking = (from, to) is (:lighthouse, :inn | :marigold) | (:inn | :marigold, :lighthouse)
    lacks_crates = to is :lighthouse | :kittiwake or (from, to) == (:lighthouse, :clock_tower)
    not (is_lacking or (kind == :crate and lacks_crates))
  })
}

test "on a gentle ride, chair 3 leaves a parcel for the Lighthouse to chair 4" {
  var full = Post(:full), gentle = Post(:gentle)
  expect full.offer(:plain, :clock_tower, :lighthouse, 0, 0)
  expect gentle.offer(:plain, :clock_tower, :lighthouse, 0, 0)
  expect full.grab(close_pass(:three, :clock_tower)) == 0
  expect gentle.grab(close_pass(:three, :clock_tower)) is none
  expect gentle.grab(close_pass(:four, :clock_tower)) == 0
  expect gentle.hand_over(Pass { chair: :four, stop: :lighthouse, tide: 0, speed: 750 }) == 0
}
