// The canvas, and the loop that paints it.
import browser
import ../paint/backdrop { paint_backdrop }
import ../paint/picture { paint_picture }
import ../scene/point { Point }
import ../scene/stage { Stage }
import ./commands
import ./session

// A hidden tab gets no frames, so a long gap between two counts as a short one.
const longest_frame = 0.25

// Beyond this, more pixels cost a phone time and don't look any sharper.
const highest_pixel_ratio = 2.0

// A browser that resets its graphics restores each canvas in its own time, blank and with its pen
// unscaled.
var is_wiped = false

// The gauges' height depends on the window and the size of its type. The title screen has none.
fn gauge_depth(canvas: HTMLCanvasElement) -> F64 {
  gauges = document.get_element_by_id("gauges") else return 0.0
  (gauges.get_bounding_client_rect().bottom - canvas.get_bounding_client_rect().top).round()
}

fn measure(canvas: HTMLCanvasElement) -> (Stage, F64) {
  stage = Stage {
    width: F64(max(canvas.client_width, 1)),
    height: F64(max(canvas.client_height, 1)),
    gauge_depth: gauge_depth(canvas),
  }

  (stage, min(window.device_pixel_ratio, highest_pixel_ratio))
}

fn paint_until_resized_or_wiped(canvas: HTMLCanvasElement, backdrop: HTMLCanvasElement) {
  @is_wiped = false
  (stage, ratio) = measure(canvas)
  paint_backdrop(backdrop, stage, ratio)
  canvas.width = backdrop.width
  canvas.height = backdrop.height
  pen = canvas.get_context("2d") else panic("this browser can't draw on a canvas")
  pen.scale(ratio, ratio)
  session.resize(stage)

  var last_frame: F64? = none
  while measure(canvas) == (stage, ratio) and not @is_wiped {
    pen.draw_image(backdrop, 0, 0, stage.width, stage.height)
    paint_picture(pen, session.scene, session.game)
    now = await Window.next_frame()
    session.advance(min((now - (last_frame else now)) / 1000.0, longest_frame))
    last_frame = now
  }
}

fn animate(canvas: HTMLCanvasElement) {
  backdrop = document.create_element("canvas")
  for surface in [canvas, backdrop] { surface.on_contextrestored(_ => @is_wiped = true) }
  loop { await paint_until_resized_or_wiped(canvas, backdrop) }
}

pub view StreamView() {
  <canvas
    id="stream"
    tabindex="-1"
    role="img"
    aria-label="The stream carries {session.letters_in_view}"
    on.pointerdown={if event.button == 0 { commands.touch(Point(event.x, event.y)) }}
    on.mount={await animate(element)}
  ></canvas>
}
