// The controls along the bottom of the window.
import icons { Drawing, Icon }
import widgets/floating
import widgets/menus
import ./controls { send }
import ./hand { Tool }
import ./keys
import ./lanes { Choice, Speed, fastest, slowest }
import ./report { Report }
import ./traffic
import ./vehicle { Kind }
import ./world { Order, Pace }

// These windows have no room for both the road and all of the controls, so some are folded away.
const cramped_windows = "(max-height: 520px), (max-width: 700px) and (max-height: 780px)"

var is_cramped = Window.matches_media(cramped_windows)

task follow_window {
  loop {
    await Window.wait_for(["resize"])
    @is_cramped = Window.matches_media(cramped_windows)
  }
}

pub view Panel(report: Report) {
  <p class="key-hint" id="key-hint">
    "The arrow keys move your hand. Press Space to click, or hold it to drag."
  </p>
  <div class="dock">
    <p class="hint">
      if report.is_riding {
        {riding_hint}
      } else {
        {hint_for(report.tool, report.are_shoulders_bare)}
      }
    </p>
    <section class="panel" class.cramped={@is_cramped} aria-label="Controls">
      <Tools chosen={report.tool}/>
      if @is_cramped {
        <Paces chosen={report.pace}/>
        <RecordButton report={report}/>
        <FoldedControls report={report}/>
      } else {
        <TrafficControls report={report}/>
        <Paces chosen={report.pace}/>
        <Extras report={report}><RecordButton report={report}/></Extras>
      }
    </section>
  </div>
}

view FoldedControls(report: Report) {
  <menus.Popover
    aria-label="More controls"
    class="ghost more"
    popup_label="Traffic and more"
    popup_class="unfolded"
    placement={floating.Placement { side: :top, align: :end }}
  >
    view label() {
      <Icon name={icons.sliders_horizontal}/>
      "More"
    }
    <div class="panel">
      <TrafficControls report={report}/>
      <Extras report={report}/>
    </div>
  </menus.Popover>
}

view TrafficControls(report: Report) {
  <Choices chosen={report.choice}/>
  <SpeedSlider speeds={report.speeds}/>
  <Stepper kind={:car} report={report} title="Cars" noun="a car"/>
  <Stepper kind={:truck} report={report} title="Trucks" noun="a truck"/>
  <Stepper kind={:square} report={report} title="Square wheels" noun="square wheels"/>
}

const riding_hint =
  "The front wheel's trail is blue where it flew, and gold where it dug. Try slow motion."

table hint_for(tool: Tool, are_shoulders_bare: Bool) -> Str {
  :bump    | true  => "The shoulders have no gravel left for a bump. Dig a pothole to get some."
  :bump    | false => "Click the road to add a bump, and watch ripples grow beyond it."
  :pothole | _     => "Click the road to dig a pothole. Its gravel goes to the shoulders."
  :blade   | _     => "Drag the blade along the road to shave the crests into the troughs."
}

view Tools(chosen: Tool) {
  <Group title="In your hand">
    <Button
      order={:take_tool(:bump)}
      label="Bump"
      icon={icons.mountain}
      aria-pressed={chosen == :bump}
    />
    <Button
      order={:take_tool(:pothole)}
      label="Pothole"
      icon={icons.shovel}
      aria-pressed={chosen == :pothole}
    />
    <Button
      order={:take_tool(:blade)}
      label="Blade"
      icon={icons.tractor}
      aria-pressed={chosen == :blade}
    />
  </Group>
}

view Choices(chosen: Choice) {
  <Group title="Traffic in">
    for k, choice in lanes.choices key k {
      <Button
        order={:choose(choice)}
        label={choice.title()}
        class="lane"
        aria-pressed={choice == chosen}
      />
    }
  </Group>
}

view Stepper(kind: Kind, report: Report, title: Text, noun: Text) {
  count = report.count(kind)

  <Group title={title} is_terse={true}>
    <Button order={:remove(kind)} label="Remove {noun}" icon={icons.minus} disabled={count == 0}/>
    <output>"{count}"</output>
    <Button
      order={:add(kind)}
      label="Add {noun}"
      icon={icons.plus}
      disabled={count == traffic.capacity(report.choice)}
    />
  </Group>
}

// If the chosen lanes' speeds differ, both show, and the slider stands between them.
view SpeedSlider(speeds: List<Speed>) {
  middle = Speed(speeds.sum() / speeds.size)
  shown = if speeds.all(speed => speed == middle) { [middle] } else { speeds }

  <fieldset class="speed">
    <legend>"Speed: {shown.map(speed => "{speed}").join(" and ")} km/h"</legend>
    <input
      type="range"
      aria-label="Speed"
      min={slowest}
      max={fastest}
      value={middle}
      on.input={send(:set_speed(value))}
    />
  </fieldset>
}

view Paces(chosen: Pace) {
  <Group title="Time" is_terse={true}>
    <PaceButton pace={:paused} chosen={chosen} label="Pause" icon={icons.pause}/>
    <PaceButton pace={:slow} chosen={chosen} label="Slow motion" icon={icons.snail}/>
    <PaceButton pace={:normal} chosen={chosen} label="Real time" icon={icons.play}/>
    <PaceButton pace={:fast} chosen={chosen} label="Time-lapse" icon={icons.fast_forward}/>
  </Group>
}

view PaceButton(pace: Pace, chosen: Pace, label: Str, icon: Drawing) {
  <Button order={:set_pace(pace)} label={label} icon={icon} aria-pressed={pace == chosen}/>
}

// Both of these change the picture, so they fold the controls away again to show it.
view Extras(report: Report, children: view() = view() {}) {
  <Group title="More">
    <Button
      order={:toggle_ride}
      label="Ride along"
      icon={icons.zoom_in}
      aria-pressed={report.is_riding}
      disabled={report.fleet.is_empty()}
      on.click={menus.close_popover()}
    />
    <Button
      order={:new_road_or_lane}
      label={if report.choice == :both { "New road" } else { "New lane" }}
      icon={icons.rotate_ccw}
      class="new-road-or-lane"
      on.click={menus.close_popover()}
    />
    children()
  </Group>
}

view RecordButton(report: Report) {
  <Button
    order={:toggle_record}
    label="Record"
    icon={icons.chart_line}
    class="ghost"
    aria-pressed={report.open_record is not none}
  />
}

// The buttons of a terse group show only their icons.
view Group(title: Str, is_terse: Bool = false, children: view()) {
  <fieldset>
    <legend>{title}</legend>
    <div class="segmented" class.terse={is_terse}>children()</div>
  </fieldset>
}

// A button that gives an order. Its tooltip shows the key that does the same, if there is one.
view Button(order: Order, label: Str, icon: Drawing? = none, ...button) {
  <button
    aria-label={label}
    data-tip={label}
    data-tip-keys={keys.key_for(order)}
    on.click={send(order)}
    ...
  >
    if icon is some(drawing) { <Icon name={drawing}/> }
    <span>{label}</span>
  </button>
}
