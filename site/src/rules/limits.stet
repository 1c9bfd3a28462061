// The distances that an instrument works at.
import ./cap { Tenths }

pub const least_mm = 10
pub const most_channel_mm = 60
pub const most_reach_mm = 100

pub type ChannelMm = Int where least_mm <= it <= most_channel_mm
pub type ReachMm = Int where least_mm <= it <= most_reach_mm

// A pair is usable from `shortest` to `longest`. Light that's too faint to measure with can still
// confuse another measurement, so it counts as reaching any detector within `reach`.
pub data Limits { shortest: ChannelMm = 25, longest: ChannelMm = 40, reach: ReachMm = 60 }
  where shortest <= longest <= reach

pub type Fit = too_close | usable | too_far

// What's wrong with a study's channel on a cap where it isn't usable.
pub table fault(fit: Fit) -> Str? {
  :too_close => "too close"
  :usable    => none
  :too_far   => "too long"
}

pub fn Limits.fit(self, length: Tenths) -> Fit {
  if length < @shortest * 10 {
    :too_close
  } else if length > @longest * 10 {
    :too_far
  } else {
    :usable
  }
}

// The reach grows if it has to, since light certainly reaches a detector that measures it.
pub fn Limits.with_lengths(self, shortest: ChannelMm, longest: ChannelMm) -> Limits {
  require shortest <= longest

  Limits { shortest, longest, reach: max(@reach, longest) }
}

pub fn Limits.with_reach(self, reach: ReachMm) -> Limits {
  Limits { ..self, reach: max(reach, @longest) }
}
