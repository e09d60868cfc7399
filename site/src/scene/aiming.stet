// The player aims by moving the top of an arc, so this converts between that and an aim.
import ../rules/arc { Arc, decimeter_per_second, gravity }
import ../rules/mason { Aim, Mason, max_angle, max_strength, min_angle, min_strength }
import ./frame { Spot, cm }

pub fn top_of(arc: Arc) -> Spot {
  age = F64(arc.up) / F64(gravity)
  Spot.of(arc.from) + Spot { x: cm(arc.across) * age, y: cm(arc.up) * age / -2.0 }
}

// The aim whose top is at a spot, or as near as the mason can manage.
pub fn aim_at(mason: Mason, top: Spot) -> Aim {
  from = Spot.of(mason.release_point())
  (run, rise) = (top.x - from.x, max(from.y - top.y, 1.0))

  // A parabola starts twice as steeply as the line to its top.
  angle = (2.0 * rise).atan2(run).to_degrees().round().to_int_clamped(min_angle, max_angle)
  speed = (2.0 * cm(gravity) * rise).sqrt() / F64(angle).to_radians().sin()
  strength = (speed / cm(decimeter_per_second)).round().to_int_clamped(min_strength, max_strength)
  Aim { angle, strength }
}
