// Which screen is open, and which of the sidebar's panels.

pub table Screen | label: Str {
  design         | "Design"
  channels       | "Channels"
  sizes          | "Cap sizes"
  diagram        | "Diagram"
}

pub table Panel | label: Str {
  regions       | "Regions"
  flashing      | "Flashing"
  checks        | "Checks"
  instrument    | "Instrument"
}

pub var screen = Screen.design
pub var panel = Panel.regions

pub fn go_to(chosen: Screen) { @screen = chosen }
pub fn open(chosen: Panel) { @panel = chosen }
