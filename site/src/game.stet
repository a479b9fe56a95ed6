// The page's state. On each frame, it passes on the player's orders, moves the valley on and draws
// it.
import browser
import gpu
import graphics
import shading { Camera2d, vec2 }
import ./layout { Outlet, Slot }
import ./orders { Order }
import ./picture/scene { Scene }
import ./picture/staging
import ./pointing { Point }
import ./report { Report }
import ./season { Season, Way }
import ./valley { Valley }

// A hidden tab gets no frames, so a longer gap than this isn't made up.
const longest_frame_seconds = 0.25

pub table Pace | label: Str | speed: F64 {
  paused       | "Pause"    | 0.0
  normal       | "Play"     | 1.0
  hurried      | "Hurry"    | 4.0
}

pub type Request = order(Order) | click(Point, Slot?) | fill(Outlet) | go_on(Way)

var screen: HTMLCanvasElement? = none

// The part of the screen that the panels leave free.
var room: HTMLDivElement? = none

pub var has_gpu: Bool? = none

// A hidden tab gets no frames, so a change in this may be the only sign that a GPU has been lost.
var gpus_found = 0

pub var latest: Report? = none
pub var pace = Pace.normal

// The slot that the pointer or the arrow keys have chosen.
var aim: Slot? = none
var is_aimed_by_keys = false

var pointer: Point? = none

// The valley belongs to the task that plays it, so the player's requests wait here for its next
// frame.
var waiting: List<Request> = []

pub fn ask(request: Request) { @waiting.push(request) }

pub fn give(order: Order) { ask(:order(order)) }

pub fn set_pace(chosen: Pace) { @pace = chosen }

// The room is measured each time, since it changes with the window and with the panels' words.
fn current_camera() -> Camera2d? {
  (whole, free) = ((try @screen).get_bounding_client_rect(), (try @room).get_bounding_client_rect())
  staging.camera_for(
    vec2(F32(whole.width), F32(whole.height)),
    F32(free.y - whole.y),
    F32(free.height),
  )
}

fn point(event: PointerEvent) {
  camera = current_camera() else return
  place =
    camera.top_left + camera.size * vec2(F32(event.x / event.width), F32(event.y / event.height))
  (@aim, @pointer) = (orders.slot_at(place.x), staging.point_at(place))
  @is_aimed_by_keys = false
}

fn press(event: PointerEvent) {
  point(event)
  if event.shift or event.button == 2 {
    give(:take_back(@aim else return))
  } else {
    ask(:click(@pointer else return, @aim))
  }
}

fn press_key(event: KeyEvent) {
  if event.ctrl or event.alt or event.meta { return }
  match event.key {
    "ArrowLeft" => move_aim(-1)
    "ArrowRight" => move_aim(1)
    "Enter" | " " => give(:lay(@aim else return))
    "Backspace" | "Delete" => give(:take_back(@aim else return))
    else => return
  }

  event.prevent_default()
}

fn move_aim(step: Int) {
  @aim = if @aim is some(slot) { orders.next_slot(slot, step) } else { Outlet.toe.slot() }
  @is_aimed_by_keys = true
}

// A browser may take its GPU away, as after a long sleep, and then have none for a while.
task find_gpu {
  loop {
    @has_gpu = await gpu.start()
    if @has_gpu == true {
      @gpus_found += 1
      await gpu.lost()
      @has_gpu = none
    }

    await sleep(2s)
  }
}

// The valley waits while there's no GPU, and then goes on from where it was.
task play {
  run while @screen is some(canvas)

  var winter = Season(1), picture: Scene? = none, gpus_used = 0
  var last_frame = await Window.next_frame()
  loop {
    now = await Window.next_frame()
    seconds = min((now - replace(edit last_frame, now)) / 1000.0, longest_frame_seconds)
    if @has_gpu != true { continue }
    if picture is none { picture = Scene(winter.world) }
    if edit picture is some(shown) {
      if replace(edit gpus_used, @gpus_found) != @gpus_found { shown.move_to_new_gpu() }
      advance(edit winter, edit shown, seconds)
      graphics.resize_to_display(canvas)
      draw(shown, canvas, winter.world)
    }
  }
}

// A click on a tunnel lays no bag, so it has no ghost. The arrow keys still need theirs.
fn draw(picture: Scene, canvas: HTMLCanvasElement, world: Valley) {
  camera = current_camera() else return
  spot = if @pointer is some(at) { world.spot_at(at) } else { none }
  has_ghost = world.takes_orders() and (spot is none or @is_aimed_by_keys)
  picture.draw(canvas, camera, world, if has_ghost { @aim } else { none }, spot)
}

fn advance(edit winter: Season, edit picture: Scene, real_seconds: F64) {
  for request in replace(edit @waiting, []) {
    match request {
      :order(order) => winter.obey(order)
      :click(at, slot) => winter.click(at, slot)
      :fill(outlet) => winter.fill(outlet)
      :go_on(way) => go_on(edit winter, edit picture, way)
    }
  }

  if winter.way_unasked() is some(way) { go_on(edit winter, edit picture, way) }
  seconds = real_seconds * @pace.speed
  was_night = winter.world.phase.is_night()
  winter.advance(seconds)

  // Someone who hurried through the flood still gets time to look at its tunnels.
  if winter.world.phase.is_night() and not was_night { @pace = :normal }

  picture.follow(winter.world, F32(seconds))
  picture.toss_bags(winter.world, F32(real_seconds))
  @latest = Report(winter.world)
}

fn go_on(edit winter: Season, edit picture: Scene, way: Way) {
  if not winter.go_on(way, u16(Random.below(65_536))) { return }
  picture.cut_to(winter.world)
  @pace = :normal
}

pub view Screen() {
  <canvas
    role="application"
    tabindex="0"
    aria-label="A cross-section of a river, an earthen bank and a farm, with sand buried beneath them."
    aria-describedby="keys"
    on.mount={@screen = element}
    on.pointerdown={press(event)}
    on.pointermove={point(event)}
    on.pointerleave={(@aim, @pointer) = (none, none)}
    on.keydown={press_key(event)}
    on.contextmenu={event.prevent_default()}
  ></canvas>
  <div class="room" on.mount={@room = element}></div>
}
