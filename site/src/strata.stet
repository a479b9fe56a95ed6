// Lays down the ground for a new valley. Loose seams and lenses of clay make the tunnels wander.
import shading { Vec2, floor, noise, random, vec2 }
import ./layout { Cell, cell_count, column_of, row_of }
import ./sand { Soil }

const loosest_grip = 0.04
const firmest_grip = 0.22

pub fn lay_down(seed: u16) -> List<Soil> {
  // Each seed looks at a different part of the same noise.
  offset = (vec2(random(seed), random(-Int(seed) - 1)) * 900).map(floor)
  List.filled_by(cell_count, cell => soil_at(cell, offset))
}

fn soil_at(cell: Cell, offset: Vec2) -> Soil {
  at = vec2(F32(column_of(cell)), F32(row_of(cell)))
  if is_in_keel(at) or is_in_lens(at, offset) { return :clay }

  seams = noise((at + offset) * vec2(0.13, 0.24))
  packing = seams * 0.3 + noise((at + offset) * 3) * 0.7
  :sand(loosest_grip + F64(packing * packing) * (firmest_grip - loosest_grip))
}

// The bank's builders sank a keel of clay under it, but not deep enough.
fn is_in_keel(at: Vec2) -> Bool {
  middle = F32(layout.crest_start + layout.crest_end - 1) / 2
  at.y < 5 and (at.x - middle).abs() < 4 - at.y * 0.6
}

// Lenses keep clear of the top rows, so that none can plug an outlet or the riverbed.
fn is_in_lens(at: Vec2, offset: Vec2) -> Bool {
  tilted = vec2(at.x + at.y * 2.5, at.y + at.x * 0.08) - offset
  lumps = noise(tilted * vec2(0.07, 0.36)) * 0.88 + noise(tilted * 0.2) * 0.12
  lumps > 0.78 + max(9 - at.y, 0) * 0.04
}
