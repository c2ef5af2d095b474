// The record's chart and its maps. Pressing or dragging on any of them picks an entry.
import browser
import ./controls
import ./grid
import ./lanes { Lane }
import ./plotting { Tick }
import ./record { Entry }

data Axis { title: Text, ticks: List<Tick> }

// `shown` is the time of the entry that's being read.
pub view Chart(entries: List<Frozen<Entry>>, shown: Int) {
  live top = plotting.chart_top(entries)

  <figure class="plot chart">
    <figcaption>
      <b>"Ripple height"</b>
      for lane in Lane.all { <span class="key {lane.name}">{lane.title}</span> }
      <span><i class="mark far"></i><i class="mark near"></i>"You changed it"</span>
    </figcaption>
    <Frame
      across={Axis { title: "Time", ticks: plotting.time_ticks(entries) }}
      down={Axis { title: "cm", ticks: plotting.height_ticks(@top) }}
      on.point={pick(entries, value.x / max(value.width, 1.0))}
    >
      <svg
        viewBox="0 0 100 100"
        preserveAspectRatio="none"
        role="img"
        aria-label="Both lanes' ripple heights over time"
      >
        <path class="rules" d="M0 0H100M0 50H100M0 100H100"/>
        for lane in Lane.all {
          <path class="line {lane.name}" d={plotting.chart_line(entries, lane, @top)}/>
        }
      </svg>
      for lane in Lane.all {
        for k, share in plotting.marks(entries, lane) key k {
          <i class="mark {lane.name}" style.left="{share * 100}%"></i>
        }
      }
      <i class="cursor" style.left="{plotting.share_of(entries, shown) * 100}%"></i>
    </Frame>
  </figure>
}

pub view LaneMap(entries: List<Frozen<Entry>>, lane: Lane, shown: Int) {
  var picture: HTMLCanvasElement? = none

  task paint {
    run while @picture is some(canvas)
    restart on entries

    pen = canvas.get_context("2d") else panic("the map's canvas has no other context")
    canvas.height = entries.size
    pixels = ImageData(Uint8ClampedArray(plotting.map_pixels(entries, lane)), grid.columns)
    pen.put_image_data(pixels, 0, 0)
  }

  <figure class="plot map {lane.name}">
    <figcaption>
      <b>{lane.title}</b>
      if lane.heading == :left { "← traffic" } else { "traffic →" }
    </figcaption>
    <Frame
      across={Axis { title: "Meters", ticks: plotting.loop_ticks }}
      down={Axis { title: "Time", ticks: plotting.time_ticks(entries) }}
      on.point={pick(entries, value.y / max(value.height, 1.0))}
    >
      <canvas
        width={grid.columns}
        role="img"
        aria-label="{lane.title}: its crests and troughs over time"
        on.mount={@picture = element}
      ></canvas>
      <i class="cursor" style.top="{plotting.share_of(entries, shown) * 100}%"></i>
    </Frame>
  </figure>
}

fn pick(entries: [Frozen<Entry>], share: F64) {
  controls.send(:pick(plotting.second_at(entries, share)))
}

// A plot's axes, and the area between them. `on.point` hears a press there, and the drag after it.
view Frame(across: Axis, down: Axis, on.point: PointerEvent, children: view()) {
  var held_by: Int? = none

  fn press(event: PointerEvent) {
    if event.button != 0 { return }
    @held_by = event.id
    on.point(event)
  }

  // The keys carry on from where the pointer left off.
  fn let_go() {
    @held_by = none
    Window.focus("picker")
  }

  <span class="down-title">{down.title}</span>
  <div class="down-ticks">
    for k, tick in down.ticks key k { <span style.top="{tick.share * 100}%">{tick.label}</span> }
  </div>
  <div
    class="area"
    on.pointerdown={press(event)}
    on.pointermove={if @held_by == event.id { on.point(event) }}
    on.pointerup={let_go()}
    on.pointercancel={@held_by = none}
  >
    children()
  </div>
  <span class="across-title">{across.title}</span>
  <div class="across-ticks">
    for k, tick in across.ticks key k { <span style.left="{tick.share * 100}%">{tick.label}</span> }
  </div>
}
