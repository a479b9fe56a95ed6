// The camera and the light, which everything in the picture shares.
import shading { Camera2d, Rgb, Vec2, rgb, saturate, sin, vec2 }
import ../layout { Cell, Outlet }
import ../pointing { Point }

pub const width = F32(layout.columns)
pub const sand_top = F32(-layout.clay_depth)
pub const sand_bottom = F32(-layout.clay_depth - layout.rows)

// No panel covers what's between these, from two bags on the crest to the sand's ragged foot.
// That's 180 by 62 cells, and `--shape` in style.css has to agree, to put the cards under their
// places.
const highest_clear: F32 = 22
const lowest_clear = sand_bottom - 3

// `storm` and `night` run from 0.0 to 1.0, and `pixel` is a pixel's size in cells.
pub data Stage { pixel: F32, time: F32, storm: F32, night: F32 }

// The whole cross-section is in the middle of the room that the panels leave, as large as it fits.
// That's a band across the canvas, and these are all in pixels. The camera's height is negative, so
// that y runs up.
pub fn camera_for(canvas: Vec2, room_top: F32, room_height: F32) -> Camera2d {
  cell = min(canvas.x / width, room_height / (highest_clear - lowest_clear))
  top = (highest_clear + lowest_clear) / 2 + (room_top + room_height / 2) / cell
  Camera2d {
    top_left: vec2((width - canvas.x / cell) / 2, top),
    size: vec2(canvas.x, -canvas.y) / cell,
  }
}

pub fn Stage.lit(self, color: Rgb) -> Rgb {
  color * rgb(1.08, 1, 0.88).mix(rgb(0.74, 0.79, 0.86), @storm).mix(rgb(0.05, 0.075, 0.16), @night)
}

// How much of a pixel a shape covers, given the distance to its edge, which is negative inside it.
pub fn Stage.cover(self, distance: F32) -> F32 { saturate(0.5 - distance / @pixel) }

pub fn center_of(cell: Cell) -> Vec2 {
  vec2(F32(layout.column_of(cell)) + 0.5, sand_top - F32(layout.row_of(cell)) - 0.5)
}

pub fn point_at(place: Vec2) -> Point? {
  from_corner = vec2(place.x, sand_top - place.y) * F32(pointing.millimeters_per_cell)
  Point { x: try from_corner.x.round().to_int(), y: try from_corner.y.round().to_int() }
}

expect point_at(center_of(each(0, 29, 2550, 5399))) is some(at)
  and (at.x % 200, at.y % 200) == (100, 100)

expect point_at(vec2(141.5, -11)) == Point { x: 28_300, y: 800 }

pub fn middle_of(outlet: Outlet) -> F32 { F32(outlet.column) + 0.5 }

// A crack winds up through the clay, and runs straight at both ends.
pub fn crack_x(middle: F32, y: F32) -> F32 {
  looseness = saturate(-y) * saturate(y - sand_top)
  middle + (sin(y * 1.1 + middle) * 0.45 + sin(y * 2.9 + middle * 3) * 0.15) * looseness
}
