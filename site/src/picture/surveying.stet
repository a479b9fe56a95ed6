// A copy of the valley's state on the GPU, which shaders can read at any point.
import gpu
import graphics { Grid }
import shading { Vec2, vec2 }
import ../layout { Cell, Column, cell_at, columns, rows }
import ../valley { Valley }
import ./staging { sand_top }

// One column of the surface. `level` is the height of the water's top.
pub data Profile { land: F32 = 0, level: F32 = 0, speed: F32 = 0 }
pub Profile is vector

// One cell of the ground. `clay` and `hollow` are 0.0 or 1.0, and blend between cells.
pub data Patch { head: F32 = 0, clay: F32 = 0, hollow: F32 = 0 }
pub Patch is vector

pub type Survey { profiles: Grid<Profile>, patches: Grid<Patch> }

pub fn Survey.new() -> Survey {
  Survey {
    profiles: Grid.filled(columns, 1, Profile {}),
    patches: Grid.filled(columns, rows, Patch {}),
  }
}

pub fn Survey.update(edit self, world: Valley) {
  @profiles.cells = gpu.Buffer.of(List.filled_by(columns, column => profile_of(world, column)))
  @patches.cells = gpu.Buffer.of(
    List.filled_by(layout.cell_count, k => patch_of(world, cell_at(k % columns, k / columns)))
  )
}

pub fn Survey.profile(self, x: F32) -> Profile {
  @profiles.sample(vec2(x / F32(columns), 0.5), (a, b, t) => a + (b - a) * t)
}

pub fn Survey.patch(self, at: Vec2) -> Patch {
  @patches.sample(
    vec2(at.x / F32(columns), (sand_top - at.y) / F32(rows)),
    (a, b, t) => a + (b - a) * t,
  )
}

fn profile_of(world: Valley, column: Column) -> Profile {
  Profile {
    land: F32(world.surface.land[column]),
    level: F32(shown_level(world, column)),
    speed: F32(world.surface.speeds[column]),
  }
}

// A dry column takes its neighbor's level, so that water meets a slope or a wall without curling up
// it.
fn shown_level(world: Valley, column: Column) -> F64 {
  if wet_level(world, column) is some(level) { return level }

  hidden = world.surface.land[column] - 0.6
  beside = max(wet_level(world, column - 1) else hidden, wet_level(world, column + 1) else hidden)
  min(beside, world.surface.bed(column, world.bags) - 0.1)
}

fn wet_level(world: Valley, place: Int) -> F64? {
  column = try Column.of(place)
  if world.surface.depths[column] < 0.02 { none } else { world.surface.level(column, world.bags) }
}

fn patch_of(world: Valley, cell: Cell) -> Patch {
  Patch {
    head: F32(world.seepage.heads[cell]),
    clay: if world.ground.soil[cell] is :clay { 1 } else { 0 },
    hollow: if world.ground.is_open(cell) { 1 } else { 0 },
  }
}
