// Draws the valley, from back to front.
import browser
import gpu
import graphics
import shading { Camera2d, black, mix }
import ../layout { Cell, Outlet, Slot }
import ../valley { Valley }
import ./currents { Currents }
import ./earth
import ./grains { Grains }
import ./heaps { Heaps }
import ./props
import ./sacks { Sacks }
import ./sky
import ./springs { Spring }
import ./staging { Stage }
import ./surveying { Survey }
import ./tunnels
import ./water

// How fast the light travels along the tunnels, in cells a second.
const light_speed = 14

// All that's only for show. Of these, just `survey` and `currents` are kept on the GPU.
pub type Scene {
  survey: Survey,
  currents: Currents,
  grains: Grains,
  bags: Sacks,
  time: F64 = 0.0,
  storm: F32 = 0,
  night: F32 = 0,
  lit_reach: F32 = 0,
}

pub fn Scene.new(world: Valley) -> Scene {
  Scene {
    survey: Survey(),
    currents: Currents(),
    grains: Grains(world.ground),
    bags: Sacks(world.bags),
  }
}

// Starts again from another moment, with its heaps and bags already in place. Only the sky goes on.
pub fn Scene.cut_to(edit self, world: Valley) {
  self = Scene { ..Scene(world), time: @time, night: @night }
}

pub fn Scene.move_to_new_gpu(edit self) { (@survey, @currents) = (Survey(), Currents()) }

// Bags fly in real time, so that they can be laid while the flood is paused.
pub fn Scene.toss_bags(edit self, world: Valley, real_seconds: F32) {
  @bags.follow(world.bags, real_seconds)
}

// Catches up with the valley, after `seconds` have passed.
pub fn Scene.follow(edit self, world: Valley, seconds: F32) {
  // Shaders get the time as an F32, which would grow coarse if it didn't start again each hour.
  @time = (@time + seconds) % 3600.0
  @survey.update(world)
  @currents.drift(@survey, seconds)
  @grains.follow(world.ground, seconds)
  storm = if world.phase is :flooding | :collapsing(_) { F32(world.flood.strength()) } else { 0 }
  @storm = mix(@storm, storm, min(seconds, 1))
  @night = mix(@night, if world.phase.is_night() { 1 } else { 0 }, min(seconds * 1.5, 1))
  if world.phase is not :flooding { @lit_reach += light_speed * seconds }
}

pub fn Scene.draw(
  self,
  canvas: HTMLCanvasElement,
  camera: Camera2d,
  world: Valley,
  aim: Slot?,
  spot: Cell?,
) {
  frame = graphics.Frame.new(canvas)
  stage = Stage {
    pixel: camera.size.x / F32(frame.width),
    time: F32(@time),
    storm: @storm,
    night: @night,
  }

  frame.render_to_screen(black, (edit pass) => {
    pass.camera = camera
    @draw_layers(edit pass, stage, world, aim)
    if spot is some(cell) { tunnels.draw_mark(edit pass, stage, cell) }
  })
}

fn Scene.draw_layers(
  self,
  edit pass: graphics.RenderPass,
  stage: Stage,
  world: Valley,
  aim: Slot?,
) {
  heaps = Heaps(world, @grains.landed())
  boils = gpu.Buffer.of(Outlet.all.map(outlet => Spring(world, outlet, heaps.height(outlet))))
  sky.draw(edit pass, stage)
  props.draw(edit pass, stage, world)
  sky.draw_rain(edit pass, stage)
  sacks.draw(edit pass, stage, sacks.far_sacks(world))
  water.draw(edit pass, stage, @survey)
  earth.draw(edit pass, stage, @survey)
  heaps.draw(edit pass, stage, world)
  @currents.draw(edit pass, stage, @survey)
  springs.draw_water(edit pass, stage, boils)
  sacks.draw(edit pass, stage, @bags.near_sacks(world, aim))
  if @lit_reach > 0 { tunnels.draw(edit pass, stage, world.ground, @lit_reach) }
  @grains.draw(edit pass, stage, heaps)
}
