// The main canvas.
import browser
import ./clock
import ./input
import ./paint/stage
import ./plane { height, width }
import ./play

// In the shortest of these windows, style.css puts the row of gardens above Pause, to be scrolled
// away. Its condition has to start with this one.
const upright_phone = "(width <= 30rem) and (orientation: portrait)"

pub view GardenView() {
  // The page may have been scrolled to the portraits, or to a button that took the focus.
  task stay_in_view {
    run while play.phase is :demonstration | :waiting | :playing
    restart on play.phase, play.garden_index

    // A phone has no Escape. With Pause at its very top, the most portraits fit below. Held
    // sideways, it has Pause level with the top of the garden.
    if play.phase != :demonstration and Window.matches_media(upright_phone) {
      Window.scroll_to("pause")
    } else {
      Window.scroll_into_view("garden")
    }
  }

  <canvas
    id="garden"
    width={width}
    height={height}
    role="img"
    aria-label="The garden"
    on.mount={
      input.hear_pointers(element)
      await animate(element)
    }
  ></canvas>
}

// Each frame plays its ticks, and then paints where they've left the day.
pub fn animate(canvas: HTMLCanvasElement) {
  backdrop = document.create_element("canvas")
  pen = canvas.get_context("2d") else return
  backdrop_pen = backdrop.get_context("2d") else return

  // The browser wipes every canvas when its graphics restart, and a frame repaints only the front.
  backdrop.on_contextrestored(_ => stage.paint_backdrop(backdrop_pen, play.today))
  var painted: (Text, Int) = ("", 0)
  var last_frame: F64? = none
  loop {
    wanted = (play.today.garden.name, sharp_width(canvas))
    if wanted != painted {
      for layer in [canvas, backdrop] {
        layer.width = wanted.1
        layer.height = wanted.1 * height / width
      }

      stage.paint_backdrop(backdrop_pen, play.today)
      painted = wanted
    }

    stage.paint(pen, backdrop, play.today, play.effects)
    now = await Window.next_frame()
    clock.advance(now - (last_frame else now))
    last_frame = now
  }
}

// Enough pixels for the screen, in steps that keep the height whole.
fn sharp_width(canvas: HTMLCanvasElement) -> Int {
  pixels = F64(canvas.client_width) * window.device_pixel_ratio
  pixels.to_int_clamped(width / 2, 2 * width).ceil_div(50) * 50
}
