// Which of the sidebar's panels is open.

pub table Panel | label: Str {
  regions       | "Regions"
  flashing      | "Flashing"
  checks        | "Checks"
  instrument    | "Instrument"
}

pub var panel = Panel.regions

pub fn open(chosen: Panel) { @panel = chosen }
