// The words for how far a cone is tilted.

pub fn is_upright(tilt: F64) -> Bool { tilt.abs().to_degrees() < 5.0 }
pub fn is_down(tilt: F64) -> Bool { tilt.abs().to_degrees() > 65.0 }

pub fn angle_name(tilt: F64) -> Text {
  degrees = tilt.to_degrees().abs().round_to(2)
  if degrees == 0.0 { "Upright" } else { "{degrees}° {if tilt < 0.0 { "left" } else { "right" }}" }
}
