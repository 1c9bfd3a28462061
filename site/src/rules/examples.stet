// Plans to start from.
import ./cap { CapSize }
import ./layout { Layout }
import ./limits { Limits }
import ./plan { Plan }
import ./regions { Preset }

pub table Example | label: Str                 | size: CapSize {
  finger_tapping  | "Finger tapping"           | 56
  working_memory  | "Working memory"           | 56
  infant_hearing  | "Infant speech perception" | 46
}

pub fn Example.plan(self) -> Plan {
  var plan = Plan { name: @label, size: @size, limits: @limits(), layout: @layout() }
  for preset in @presets() { plan.add_region(preset.outline(), name: preset.label) }
  plan.layout.renumber()
  plan
}

fn Example.limits(self) -> Limits {
  match self {
    :finger_tapping => Limits { shortest: 28 }
    :working_memory => Limits {}
    :infant_hearing => Limits { shortest: 20, longest: 30, reach: 45 }
  }
}

fn Example.presets(self) -> List<Preset> {
  match self {
    :finger_tapping => [:left_motor, :right_motor]
    :working_memory => [:prefrontal]
    :infant_hearing => [:left_temporal, :right_temporal]
  }
}

// The first one leaves a corner of a region open, so that a first visit shows what a gap looks
// like.
fn Example.layout(self) -> Layout {
  match self {
    :finger_tapping => Layout.of("FC5 FC1 C3 CP5 CP1 FC2 FC6 C4 CP2", "FC3 C5 C1 CP3 FC4 C2 C6")
    :working_memory => Layout.of("Fpz AF7 AF3 AF4 AF8 F3 Fz F4", "Fp1 Fp2 AFz F5 F1 F2 F6")
    :infant_hearing => Layout.of("FC5 T7 CP5 FC6 T8 CP6", "C5 TP7 P5 C6 TP8 P6")
  }
}
