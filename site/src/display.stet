// Finds a GPU, and for as long as there is one, moves the session on in time and shows it.
import browser
import gpu
import graphics
import ./session
import ./simulation { step_seconds }

// A frame usually lasts just about one step. If the unspent time were close to a whole number of
// steps, a browser's jitter would give one frame no step and the next two, and the picture would
// stutter. So it's kept a quarter of a step clear of that.
const head_start = step_seconds / 4.0

// A hidden tab gets no frames, and the time that it missed isn't made up. A frame takes four steps
// at most, and then has the head start left over.
const most_unspent = 4.0 * step_seconds + head_start

// It's none while the browser is being asked.
pub var has_gpu: Bool? = none
var screen: HTMLCanvasElement? = none

pub fn show_on(canvas: HTMLCanvasElement) { @screen = canvas }

// A browser may take its GPU away, as after a long sleep, and then have none for a while.
task find_gpu {
  loop {
    @has_gpu = await gpu.start()
    if @has_gpu == true {
      await gpu.lost()
      @has_gpu = none
    }

    await sleep(2s)
  }
}

// Readouts that changed at every frame couldn't be read.
task refresh_readouts {
  run while @has_gpu == true

  loop {
    await sleep(125ms)
    session.update_readouts()
  }
}

task play {
  run while @has_gpu == true and @screen is some(canvas)

  picture = session.new_scene()
  var last_frame = await Window.next_frame(), unspent = head_start
  loop {
    now = await Window.next_frame()
    unspent = min(unspent + (now - last_frame) / 1000.0, most_unspent)
    last_frame = now
    while unspent >= step_seconds {
      session.step()
      unspent -= step_seconds
    }

    graphics.resize_to_display(canvas)
    session.resize(F64(max(canvas.client_width, 1)), F64(max(canvas.client_height, 1)))
    session.draw(picture, canvas)
  }
}
