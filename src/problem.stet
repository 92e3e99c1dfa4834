// Why input is refused.

// A case that holds a number gives the position of the item at fault, counted from 0.
pub type Problem =
  | no_gears
  | too_few_teeth(Size)
  | bad_shaft_number(Size)
  | bad_mesh(Size)
  | conflicting_mesh(Size)
  | ratio_too_large(Size)
  | shaft_not_driven(Size)
  | bad_sample_rate
  | bad_sample(Size)
  | bad_pulse_time(Size)
  | bad_min_turns
  | bad_suspicious_score
  | bad_allowance
  | clipped

pub Problem is Shown {
  fn text(self) -> Text {
    match self {
      :no_gears => "there are no gears"
      :too_few_teeth(gear) => "gear {gear} has fewer than 6 teeth"
      :bad_shaft_number(gear) => "gear {gear} has a bad shaft: number them from 0, with no gaps"
      :bad_mesh(mesh) => "mesh {mesh} doesn't join two gears on different shafts"
      :conflicting_mesh(mesh) => "mesh {mesh} would make a shaft turn at two speeds"
      :ratio_too_large(mesh) => "the exact ratio through mesh {mesh} doesn't fit in 64 bits"
      :shaft_not_driven(shaft) => "no meshes join shaft {shaft} to the tachometer's shaft"
      :bad_sample_rate => "the sample rate isn't a positive, finite number"
      :bad_sample(at) => "sample {at} isn't finite"
      :bad_pulse_time(at) => "pulse {at} has a time that isn't finite, or goes backward"
      :bad_min_turns => "min_turns is less than 2"
      :bad_suspicious_score => "suspicious_score isn't a positive, finite number"
      :bad_allowance => "allowance isn't a positive, finite number"
      :clipped => "the recording is clipped: lower the sensor's gain"
    }
  }
}

// Says in English why input was refused.
export fn Problem.message(self) -> Text { "{self}" }
