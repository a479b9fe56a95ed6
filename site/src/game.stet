// The page's state. It steps the valley 60 times a second, and draws it on each frame.
import browser
import gpu
import graphics
import ./layout { Slot }
import ./orders { Order }
import ./picture/scene { Scene }
import ./picture/stage
import ./report { Report }
import ./surface { step_seconds }
import ./valley { Valley }

// A hidden tab gets no frames, so a longer gap than this isn't made up.
const longest_frame_seconds = 0.25

var screen: HTMLCanvasElement? = none
pub var has_gpu: Bool? = none
pub var latest: Report? = none

// The slot under the pointer.
var aim: Slot? = none

// The valley belongs to the task that plays it, so the player's orders wait here for its next
// frame.
var waiting: List<Order> = []

pub fn give(order: Order) { @waiting.push(order) }

fn point(event: PointerEvent) {
  camera = stage.camera_for(F32(event.width / event.height))
  @aim = orders.slot_at(camera.top_left.x + camera.size.x * F32(event.x / event.width))
}

fn press(event: PointerEvent) {
  point(event)
  slot = @aim else return
  give(if event.shift or event.button == 2 { :take_back(slot) } else { :lay(slot) })
}

// A browser may take its GPU away, as after a long sleep, and then have none for a while.
task find_gpu {
  loop {
    @has_gpu = await gpu.start()
    if @has_gpu == true {
      await gpu.lost()
      @has_gpu = none
    }

    await sleep(2s)
  }
}

// The valley waits while there's no GPU, and then goes on from where it was.
task play {
  run while @screen is some(canvas)

  var world = Valley(1, 1), picture: Scene? = none
  var last_frame = await Window.next_frame(), unspent = step_seconds / 4.0
  loop {
    now = await Window.next_frame()
    seconds = min((now - replace(edit last_frame, now)) / 1000.0, longest_frame_seconds)
    if @has_gpu != true {
      picture = none
      continue
    }

    for order in replace(edit @waiting, []) { order.carry_out(edit world.bags) }
    unspent += seconds
    while unspent >= step_seconds {
      world.step()
      unspent -= step_seconds
    }

    @latest = Report(world)
    if picture is none { picture = Scene() }
    if edit picture is some(shown) {
      graphics.resize_to_display(canvas)
      shown.follow(world, F32(seconds))
      shown.draw(canvas, world, @aim)
    }
  }
}

pub view Screen() {
  <canvas
    role="img"
    aria-label="A cross-section of a river, an earthen bank and a farm, with sand buried beneath them."
    on.mount={@screen = element}
    on.pointerdown={press(event)}
    on.pointermove={point(event)}
    on.pointerleave={@aim = none}
    on.contextmenu={event.prevent_default()}
  ></canvas>
}
