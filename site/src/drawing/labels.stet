// Where the channels' numbers go on the diagram.
import ../rules/channels { Pair }
import ../rules/holders { Holder }
import ../rules/scalp { Point }
import ./camera { Camera }

// A number that's this far from everything else is easy to read.
const enough_room = 19.0

// How far along its channel a number may be, from the best place to the worst.
const stops = [0.5, 0.42, 0.58, 0.34, 0.66, 0.26, 0.74]

// Each number lies on its channel. It's in the middle, unless a sensor or another number is in the
// way, as when two channels cross.
pub fn positions(camera: Camera, usable: [Pair], occupied: [Holder]) -> List<Point> {
  var obstacles = occupied.map(holder => camera.see_holder(holder).at)
  for channel in usable {
    choices = stops.map(part => camera.see(channel.spot_at(part)).at)
    roomy = choices.first_where(choice => room_at(choice, obstacles) >= enough_room)
    best = choices.max_by(choice => room_at(choice, obstacles)) else panic("there are choices")
    obstacles.push(roomy else best)
  }

  obstacles[occupied.size..]
}

fn room_at(point: Point, obstacles: [Point]) -> F64 {
  obstacles.map(other => (other - point).length()).min() else enough_room
}
