// The page's state, and the tasks that step the world and draw it.
import browser
import gpu
import graphics
import ./framing { Framing }
import ./hand { Hand }
import ./scene/scene { Scene }
import ./simulation { step_seconds }
import ./world { World }

var world = World()
pub var pointer = Hand()
var screen: HTMLCanvasElement? = none
pub var framing = Framing {}
pub var has_gpu: Bool? = none

pub fn show_on(canvas: HTMLCanvasElement) { @screen = canvas }

pub fn press(event: PointerEvent) {
  if event.button == 0 {
    @pointer.press(edit @world, @framing.place_at(event.x, event.y))
  }
}

pub fn move(event: PointerEvent) {
  @pointer.move(edit @world, @framing.place_at(event.x, event.y))
}

pub fn let_go() { @pointer.let_go(edit @world) }

// A browser may take its GPU away, as after a long sleep, and then have none for a while.
task find_gpu {
  loop {
    @has_gpu = await gpu.start()
    if @has_gpu == true {
      await gpu.lost()
      @has_gpu = none
    }

    await sleep(2s)
  }
}

task play {
  run while @has_gpu == true and @screen is some(canvas)

  picture = Scene(@world.anatomy)
  var last_frame = await Window.next_frame(), unspent = step_seconds / 4.0
  loop {
    now = await Window.next_frame()

    // Steps are all the same length. A hidden tab gets no frames, so the gap is limited.
    unspent = min(unspent + (now - last_frame) / 1000.0, 4.25 * step_seconds)
    last_frame = now
    while unspent >= step_seconds {
      @world.step()
      unspent -= step_seconds
    }

    fit(canvas)
    picture.draw(canvas, @world, @pointer, @framing)
  }
}

fn fit(canvas: HTMLCanvasElement) {
  graphics.resize_to_display(canvas)
  @framing.width = F64(max(canvas.client_width, 1))
  @framing.height = F64(max(canvas.client_height, 1))
}
