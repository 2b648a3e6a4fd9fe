// The harbor is drawn in meters, from a little above. The foot of the ride is the origin.
import /site/src/rules/harbor { Stop }
import /site/src/rules/ride { Spot }
import ./pen { Point }

// A circle on the water looks this much flatter than it is.
pub const squash = 0.48

// This much is always in view, and a window of another shape shows more sea and sky.
const needed_width = 42.0
const needed_height = 40.0
const middle: Point = (0.7, -9.5)

// The part of the harbor that's in view, and how many pixels there are to a meter.
pub data Frame { left: F64, top: F64, width: F64, height: F64, scale: F64 }

pub fn frame_for(width: F64, height: F64) -> Frame {
  scale = min(width / needed_width, height / needed_height)
  (across, down) = (width / scale, height / scale)
  Frame {
    left: middle.0 - across / 2.0,
    top: middle.1 - down / 2.0,
    width: across,
    height: down,
    scale,
  }
}

pub fn meters(centimeters: Int) -> F64 { F64(centimeters) / 100.0 }

// How far in front of the ride something is. A bearing is in degrees.
pub fn nearness(out: Int, bearing: F64) -> F64 { meters(out) * bearing.to_radians().sin() }

pub fn project(spot: Spot, bearing: F64) -> Point {
  (
    meters(spot.out) * bearing.to_radians().cos(),
    nearness(spot.out, bearing) * squash - meters(spot.up),
  )
}

// The point at a stop that's this many centimeters above mean tide.
pub fn above(stop: Stop, up: Int) -> Point {
  project(Spot { out: stop.distance, up }, F64(stop.bearing))
}
