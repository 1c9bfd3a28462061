// Cap sizes, and distances over the scalp. A cap's holders keep their angles at every size, so all
// its distances grow in step with its circumference.
import math { tau }
import ./holders { Holder }
import ./sphere

// A head's circumference, in centimeters.
pub type CapSize = Int where 44 <= it <= 60 and it % 2 == 0

pub const sizes: List<CapSize> = [44, 46, 48, 50, 52, 54, 56, 58, 60]

// A distance in tenths of a millimeter. The rules judge the very figure that the page shows, so a
// pair that's shown as 25.0 mm is never too short for a limit of 25.
pub type Tenths = Int where 0 <= it <= 3000

pub fn radius_mm(size: CapSize) -> F64 { F64(size) * 10.0 / tau }

// An angle is counted in whole parts of a turn, so that a proof can follow it from size to size.
const full_turn = 1_000_000_000_000

fn parts_between(a: Holder, b: Holder) -> Int {
  angle = sphere.angle_between(holders.position(a), holders.position(b))
  (angle / tau * F64(full_turn)).round().to_int_clamped(0, full_turn / 2)
}

// The length of the shortest path between two holders along the head's curve.
pub fn distance(a: Holder, b: Holder, size: CapSize) -> Tenths {
  // Many lengths are exact ties, such as 36.25 mm. The nudge rounds them all up, where noise in the
  // last bit would send one side of the head up and the other down.
  nudge = full_turn / 1_000_000
  Tenths((parts_between(a, b) * size * 100 + full_turn / 2 + nudge) / full_turn)
}

// So what's far enough apart on a study's smallest cap is far enough on all of them.
pub proof fn never_shorter_than_on(smallest: CapSize) {
  claim every size: CapSize {
    every a: Holder {
      every b: Holder {
        size < smallest or distance(a, b, smallest) <= distance(a, b, size)
      }
    }
  }
}

pub fn millimeters(tenths: Tenths) -> Text { "{tenths / 10}.{tenths % 10}" }
