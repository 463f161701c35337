// The canvas, and the loop that moves and draws the game.
import browser
import ./art/picture { Picture, Scene }
import ./captions
import ./close_up
import ./controls/aiming
import ./controls/cursor
import ./controls/gestures
import ./controls/grip
import ./controls/keyboard
import ./controls/viewpoint
import ./game
import ./rules/vector { xy }

// A hidden tab gets no frames, so a long gap counts as a short one.
const longest_frame_ms = 100.0

fn pixel_ratio() -> F64 { min(window.device_pixel_ratio, 2.0) }

fn fit(canvas: HTMLCanvasElement) {
  screen = xy(F64(max(canvas.client_width, 100)), F64(max(canvas.client_height, 100)))
  viewpoint.resize(screen)
  (width, height) = ((screen.x * pixel_ratio()).round(), (screen.y * pixel_ratio()).round())
  if F64(canvas.width) != width { canvas.width = width }
  if F64(canvas.height) != height { canvas.height = height }
}

fn draw(edit drawing: Picture, pen: CanvasRenderingContext2D) {
  attempt = game.attempt
  scene = Scene {
    crossing: attempt,
    camera: viewpoint.framing,
    next_to_fly: aiming.next_to_fly,
    planned_lob: aiming.planned_lob,
    pin: cursor.pin,
    hollows: close_up.marks,
  }

  drawing.draw(pen, scene, pixel_ratio())
}

fn animate(canvas: HTMLCanvasElement) {
  pen = canvas.get_context("2d", alpha: false) else return
  var drawing = Picture(game.route, pixel_ratio())
  var last_frame = await Window.next_frame()
  loop {
    if drawing.route != game.route { drawing = Picture(game.route, pixel_ratio()) }
    fit(canvas)
    draw(edit drawing, pen)
    now = await Window.next_frame()
    viewpoint.advance(min(now - last_frame, longest_frame_ms) / 1000.0)
    last_frame = now
  }
}

pub view Cloth() {
  <canvas
    id="cloth"
    role="img"
    aria-label="Embroidered llamas. {captions.roll_call(game.attempt)}"
    class.gripping={gestures.is_gripping}
    tabindex="0"
    autofocus
    on.keydown={keyboard.press(event, true)}
    on.mount={await animate(element)}
    on.pointerdown={gestures.press(event)}
    on.pointermove={gestures.move(event)}
    on.pointerup={gestures.release(event)}
    on.pointercancel={gestures.stop_and_put_away_soon()}
    on.pointerleave={gestures.leave()}
    on.wheel={grip.turn(event.dy / 300.0)}
  ></canvas>
}
