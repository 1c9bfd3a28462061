// Where the channels' numbers go on the diagram.
import ../rules/channels { Pair }
import ../rules/layout { Kind, Sensor }
import ../rules/scalp { Point }
import ./camera { Camera }

// A number is drawn in a circle. A sensor is a square with round corners, and a source's are so
// round that it's a circle too.
pub const number_radius = 9.0
pub const sensor_radius = 13.0

pub fn corner_radius(kind: Kind) -> F64 {
  if kind == :source { sensor_radius } else { 5.0 }
}

// This takes in the line around a number, and the rounding of positions as they're written.
const number_room = number_radius + 0.7

// How far along its channel a number may be, in hundredths from the middle outward.
const stops: List<F64> =
  List.filled_by(99, i => 0.5 + F64(if i % 2 == 0 { i / 2 } else { -(i + 1) / 2 }) / 100.0)

pub data Placed { number: Int, at: Point }

// Channels are numbered from 1. Those that have no room on the cap are listed.
pub data Numbers { on_cap: List<Placed> = [], listed: List<Int> = [] }

data Marker { at: Point, corner: F64 }

fn markers_of(camera: Camera, sensors: [Sensor]) -> List<Marker> {
  sensors.map(sensor => Marker {
    at: camera.see_holder(sensor.holder).at,
    corner: corner_radius(sensor.kind),
  })
}

fn Marker.leaves_room_at(self, spot: Point) -> Bool {
  straight = sensor_radius - @corner
  beyond = Point {
    x: max((spot.x - @at.x).abs() - straight, 0.0),
    y: max((spot.y - @at.y).abs() - straight, 0.0),
  }

  is_at_least(beyond, @corner + number_room)
}

fn Placed.leaves_room_at(self, spot: Point) -> Bool { is_at_least(spot - @at, 2.0 * number_room) }

fn is_at_least(step: Point, length: F64) -> Bool {
  step.x * step.x + step.y * step.y >= length * length
}

fn has_room(spot: Point, markers: [Marker], others: [Placed]) -> Bool {
  markers.all(marker => marker.leaves_room_at(spot))
    and others.all(other => other.leaves_room_at(spot))
}

fn spots_on(camera: Camera, channel: Pair) -> List<Point> {
  stops.map(part => camera.see(channel.spot_at(part)).at)
}

// Each number in turn goes as near the middle of its channel as there's room. None is moved to make
// room for a later one.
pub fn place(camera: Camera, numbered: [Pair], sensors: [Sensor]) -> Numbers {
  // Each channel's number is on the cap or in the list, just once, and there are no others.
  claim every number: Int {
    result.on_cap.count(placed => placed.number == number) + result.listed.count(it => it == number)
      == Int(1 <= number <= numbered.size)
  }

  claim every i in 1..result.listed.size { result.listed[i - 1] < result.listed[i] }

  // One on the cap is on its own channel, and clear of every sensor and of every other number.
  claim every i, placed in result.on_cap {
    1 <= placed.number <= numbered.size
      and (any spot in spots_on(camera, numbered[placed.number - 1]) { identical(spot, placed.at) })
      and has_room(placed.at, markers_of(camera, sensors), result.on_cap[..i])
  }

  // One is only listed if something is in the way at each of its channel's stops.
  claim every number in result.listed {
    1 <= number <= numbered.size and every spot in spots_on(camera, numbered[number - 1]) {
      not has_room(spot, markers_of(camera, sensors), result.on_cap)
    }
  }

  markers = markers_of(camera, sensors)
  var numbers = Numbers {}
  for i, channel in numbered {
    free = spots_on(camera, channel).first_where(spot => has_room(spot, markers, numbers.on_cap))
    match free {
      some(at) => numbers.on_cap.push(Placed { number: i + 1, at })
      none => numbers.listed.push(i + 1)
    }
  }

  numbers
}
