// Cap sizes, and distances over the scalp. A cap's holders keep their angles at every size, so all
// its distances grow in step with its circumference.
import math { tau }
import ./holders { Holder }
import ./sphere

// A head's circumference, in centimeters.
pub type CapSize = Int where 44 <= it <= 60 and it % 2 == 0

pub const sizes: List<CapSize> = [44, 46, 48, 50, 52, 54, 56, 58, 60]

// A distance in tenths of a millimeter. The rules judge the very figure that the page shows, so a
// pair that's shown as 25.0 mm is never too short for a limit of 25.
pub type Tenths = Int where 0 <= it <= 3000

pub fn radius_mm(size: CapSize) -> F64 { F64(size) * 10.0 / tau }

// The length of the shortest path between two holders along the head's curve.
pub fn distance(a: Holder, b: Holder, size: CapSize) -> Tenths {
  angle = sphere.angle_between(holders.position(a), holders.position(b))

  // Many lengths are exact ties, such as 36.25 mm. The nudge rounds them all up, where noise in the
  // last bit would send one side of the head up and the other down.
  (angle * radius_mm(size) * 10.0 + 1e-6).round().to_int_clamped(0, 3000)
}

pub fn millimeters(tenths: Tenths) -> Text { "{tenths / 10}.{tenths % 10}" }
