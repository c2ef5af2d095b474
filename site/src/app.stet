// The page: on each frame, it passes the viewer's orders to the world, moves it on and draws it.
import browser
import gpu
import graphics
import page
import shading { Vec2, vec2 }
import widgets/shortcuts
import widgets/tooltips
import ./camera { Framing }
import ./controls
import ./figures { Figures }
import ./keys
import ./panel { Panel }
import ./record_panel { RecordPanel }
import ./report { Report }
import ./scene
import ./world { Order, World }

// A hidden tab gets no frames, so the time between two of them is limited.
const longest_frame_ms = 50.0

// Figures that changed more often than this would be hard to read.
const report_every_ms = 400.0

// The ground's shader is a long one, and this keeps it quick on a laptop with a fine screen.
const most_pixels = 2_600_000

type GpuState = unknown | missing | ready | lost

var screen: HTMLCanvasElement? = none
var gpu_state = GpuState.unknown

// A browser may take its GPU away, as after a long sleep, and then have none for a while.
task find_gpu {
  loop {
    if await gpu.start() {
      @gpu_state = :ready
      await gpu.lost()
      @gpu_state = :lost
    } else if @gpu_state != :lost {
      @gpu_state = :missing
    }

    await sleep(2s)
  }
}

task play {
  run while @screen is some(canvas)

  // The controls are put up before the first picture, which has to fit around them.
  var world = World()
  controls.publish(Report.of(world))
  controls.set_clock(world.record.second())
  var last_frame = await Window.next_frame()
  var last_report = last_frame
  loop {
    now = await Window.next_frame()
    seconds = F32((now - last_frame).clamp(0.0, longest_frame_ms) / 1000.0)
    skipped = F32(max(now - last_frame - longest_frame_ms, 0.0) / 1000.0)
    last_frame = now

    // The orders' points are in the picture as it is now.
    world.reframe(measure_picture())
    orders = controls.take_orders()
    for order in orders { world.obey(order) }
    if orders.any(order => order is not (:point(_) | :nudge(_)))
        or now - last_report >= report_every_ms {
      controls.publish(Report.of(world))
      last_report = now
    }

    controls.set_clock(world.record.second())
    if @gpu_state != :ready { continue }

    graphics.resize_to_display(canvas, most_pixels: most_pixels)
    world.advance(seconds, skipped: skipped)
    scene.draw(world, canvas)
  }
}

fn measure_picture() -> Framing {
  whole = page.rect(".picture") else panic("the canvas is on the page")
  clear = page.rect(".clearing") else panic("the clearing is on the page")
  height = max(whole.height, 1.0)
  Framing {
    aspect: F32(max(whole.width, 1.0) / height),
    clear_top: F32(clear.y / height),
    clear_bottom: F32((clear.y + clear.height) / height),
  }
}

// Where the pointer is, from (0, 0) to (1, 1) across the picture. A drag may take it beyond that.
fn point_of(event: PointerEvent) -> Vec2 {
  vec2(F32(event.x / max(event.width, 1.0)), F32(event.y / max(event.height, 1.0)))
}

// The browser numbers a mouse's buttons from the left, and counts a finger as the left one.
fn is_tool_button(button: Int) -> Bool { button == 0 }

expect [0, 1, 2].map(is_tool_button) == [true, false, false]

view Page() {
  var listener = shortcuts.Listener()
  live commands = keys.commands(controls.report?.pace else :normal)

  <main
    class="dark"
    on.keydown={
      if @listener.press(event, @commands) is some(order) and not event.repeat {
        controls.send(order)
      }
    }
  >
    <Picture/>
    <header class="title"><h1>"Washboard Road"</h1></header>
    <div class="clearing"></div>
    if @gpu_state == :missing {
      <p class="no-gpu" role="alert">"This page needs a browser that has WebGPU."</p>
    } else if controls.report is some(report) {
      <Figures report={report} second={controls.second}/>
      if report.open_record is some(record) { <RecordPanel record={record}/> }
      <Panel report={report}/>
    }
    if @gpu_state == :lost {
      <p class="no-gpu" role="alert">
        "The browser has taken its GPU away. Your road is kept until it's back."
      </p>
    }
    <tooltips.Tooltips/>
  </main>
}

view Picture() {
  // There's one hand, so while a finger is down, any others are ignored.
  var held_by: Int? = none

  fn is_hand(event: PointerEvent) -> Bool { @held_by is none or @held_by == event.id }

  fn press(event: PointerEvent) {
    if not is_tool_button(event.button) or not is_hand(event) { return }
    @held_by = event.id
    controls.send(:press(point_of(event)))
  }

  fn let_go(event: PointerEvent, order: Order) {
    if not is_hand(event) { return }
    @held_by = none
    controls.send(order)
  }

  // The space bar is the keyboard's button, and is held down to drag.
  fn key_down(event: KeyEvent) {
    if @held_by is not none or event.ctrl or event.alt or event.meta { return }
    if keys.direction_of(event.key) is some(direction) {
      controls.send(:nudge(direction))
    } else if event.key == " " and not event.repeat {
      controls.send(:press_here)
    }
  }

  <canvas
    class="picture"
    role="application"
    tabindex="0"
    aria-describedby="key-hint"
    aria-label="A gravel road at sunset, where bouncing wheels dig ripples."
    on.mount={@screen = element}
    on.pointerdown={press(event)}
    on.pointermove={if is_hand(event) { controls.send(:point(point_of(event))) }}
    on.pointerup={let_go(event, :release)}
    on.pointercancel={let_go(event, :leave)}
    on.pointerleave={let_go(event, :leave)}
    on.keydown={key_down(event)}
    on.keyup={if event.key == " " and @held_by is none { controls.send(:release) }}
    on.blur={if @held_by is none { controls.send(:leave) }}
  ></canvas>
}
