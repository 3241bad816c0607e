// The canvas, and the loop that paints it.
import browser
import ./curtain
import ./game
import ./motion
import ./picture/layout { Layout }
import ./picture/picture
import ./picture/tent
import ./scroll_restoring
import ./swipe
import ./words

// A canvas's size in the page's pixels, and how many of the screen's there are to each.
data Extent { width: F64 = 0.0, height: F64 = 0.0, density: F64 = 1.0 }

// What the canvases were last fitted to. A browser that loses a canvas restores it blank and
// unscaled, so that has to be done again.
var fitted: Extent? = none

fn extent_of(canvas: HTMLCanvasElement) -> Extent {
  Extent {
    width: F64(max(canvas.client_width, 1)),
    height: F64(max(canvas.client_height, 1)),
    density: window.device_pixel_ratio,
  }
}

// Gives the canvas a pixel for each of the screen's, and makes the pen draw in the layout's units.
fn fit(pen: CanvasRenderingContext2D, extent: Extent, layout: Layout) {
  pen.canvas.width = (extent.width * extent.density).round()
  pen.canvas.height = (extent.height * extent.density).round()
  pen.scale(layout.scale * extent.density, layout.scale * extent.density)
  pen.translate(0, -layout.top)
}

fn animate(canvas: HTMLCanvasElement) {
  pen = canvas.get_context("2d") else return
  backdrop = document.element("canvas#tent").get_context("2d") else return
  canvas.on_contextrestored(_ => @fitted = none)
  backdrop.canvas.on_contextrestored(_ => @fitted = none)
  var last_frame = await Window.next_frame()
  loop {
    now = await Window.next_frame()

    // A hidden tab gets no frames, so a long gap counts as a short one.
    motion.advance(min(now - last_frame, 250.0) / 1000.0)
    last_frame = now
    extent = extent_of(canvas)
    layout = Layout(extent.width, extent.height)
    if extent != @fitted {
      fit(pen, extent, layout)
      fit(backdrop, extent, layout)
      tent.draw(backdrop, layout)
      @fitted = extent
    }

    picture.draw(pen, layout, motion.current_scene(game.aim))
  }
}

// In a short window, reaching a control can scroll the stage away.
pub fn bring_into_view() { Window.scroll_into_view("ring") }

pub view Stage() {
  task raise_curtain {
    restart on curtain.turn

    await scroll_restoring.stop()
    bring_into_view()
  }

  <div class="stage">
    <canvas id="tent" aria-hidden="true"></canvas>
    <canvas
      id="ring"
      role="img"
      aria-label={words.description(game.pose)}
      class.is-showing={game.is_solved}
      on.pointerdown={swipe.start(event)}
      on.pointermove={swipe.drag(event)}
      on.pointerup={swipe.release(event)}
      on.pointercancel={swipe.cancel()}
      on.mount={await animate(element)}
    ></canvas>
  </div>
}
