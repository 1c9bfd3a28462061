// Plans to start from.
import ./layout { Layout }
import ./plan { Plan }
import ./regions { Preset }

pub table Example | label: Str {
  finger_tapping  | "Finger tapping"
  working_memory  | "Working memory"
  infant_hearing  | "Infant speech perception"
}

pub fn Example.plan(self) -> Plan {
  var plan = Plan { name: @label, layout: @layout() }
  if self == :infant_hearing { plan.size = 46 }
  for preset in @presets() { plan.add_region(preset.outline(), name: preset.label) }
  plan.layout.renumber()
  plan
}

fn Example.presets(self) -> List<Preset> {
  match self {
    :finger_tapping => [:left_motor, :right_motor]
    :working_memory => [:prefrontal]
    :infant_hearing => [:left_temporal, :right_temporal]
  }
}

// The first one leaves a corner of a region open, so that a first visit shows what a gap looks
// like.
fn Example.layout(self) -> Layout {
  match self {
    :finger_tapping => Layout.of("FC5 FC1 C3 CP5 CP1 FC2 FC6 C4 CP2", "FC3 C5 C1 CP3 FC4 C2 C6")
    :working_memory => Layout.of("Fpz AF7 AF3 AF4 AF8 F3 Fz F4", "Fp1 Fp2 AFz F5 F1 F2 F6")
    :infant_hearing => Layout.of("FC5 T7 CP5 FC6 T8 CP6", "C5 TP7 P5 C6 TP8 P6")
  }
}
