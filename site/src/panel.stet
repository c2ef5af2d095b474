// The controls along the bottom of the window.
import icons { Drawing, Icon }
import ./controls { send }
import ./hand { Tool }
import ./report { Report }
import ./traffic { most_vehicles }
import ./vehicle { Kind }
import ./world { Pace, Speed, fastest, slowest }

pub view Panel(report: Report) {
  <div class="dock">
    <p class="hint">
      if report.is_riding {
        {riding_hint}
      } else {
        {hint_for(report.tool, report.are_shoulders_bare)}
      }
    </p>
    <section class="panel" aria-label="Controls">
      <Tools chosen={report.tool}/>
      <Stepper kind={:car} count={report.count(:car)} title="Cars" noun="a car"/>
      <Stepper kind={:truck} count={report.count(:truck)} title="Trucks" noun="a truck"/>
      <Stepper
        kind={:square}
        count={report.count(:square)}
        title="Square wheels"
        noun="square wheels"
      />
      <SpeedSlider speed={report.speed}/>
      <Paces chosen={report.pace}/>
      <Extras report={report}/>
    </section>
  </div>
}

const riding_hint =
  "The front wheel's trail is blue where it flew, and gold where it dug. Try slow motion."

table hint_for(tool: Tool, are_shoulders_bare: Bool) -> Str {
  :bump    | true  => "The shoulders have no gravel left for a bump. Dig a pothole to get some."
  :bump    | false => "Click the road to add a bump, and watch ripples grow beyond it."
  :pothole | _     => "Click the road to dig a pothole. Its gravel goes to the shoulders."
  :blade   | _     => "Drag the blade along the road to shave the crests into the troughs."
}

view Tools(chosen: Tool) {
  <fieldset>
    <legend>"In your hand"</legend>
    <div class="segmented">
      <ToolButton tool={:bump} chosen={chosen} icon={icons.mountain} label="Bump"/>
      <ToolButton tool={:pothole} chosen={chosen} icon={icons.shovel} label="Pothole"/>
      <ToolButton tool={:blade} chosen={chosen} icon={icons.tractor} label="Blade"/>
    </div>
  </fieldset>
}

view ToolButton(tool: Tool, chosen: Tool, icon: Drawing, label: Str) {
  <button aria-pressed={tool == chosen} on.click={send(:take_tool(tool))}>
    <Icon name={icon}/>
    {label}
  </button>
}

view Stepper(kind: Kind, count: Int, title: Str, noun: Str) {
  <fieldset>
    <legend>{title}</legend>
    <div class="segmented stepper">
      <button aria-label="Remove {noun}" disabled={count == 0} on.click={send(:remove(kind))}>
        <Icon name={icons.minus}/>
      </button>
      <output>"{count}"</output>
      <button aria-label="Add {noun}" disabled={count == most_vehicles} on.click={send(:add(kind))}>
        <Icon name={icons.plus}/>
      </button>
    </div>
  </fieldset>
}

view SpeedSlider(speed: Speed) {
  <fieldset class="speed">
    <legend>"Speed: {speed} km/h"</legend>
    <input
      type="range"
      aria-label="Speed"
      min={slowest}
      max={fastest}
      value={speed}
      on.input={send(:set_speed(value))}
    />
  </fieldset>
}

view Paces(chosen: Pace) {
  <fieldset>
    <legend>"Time"</legend>
    <div class="segmented">
      <PaceButton pace={:paused} chosen={chosen} icon={icons.pause} label="Pause"/>
      <PaceButton pace={:slow} chosen={chosen} icon={icons.snail} label="Slow motion"/>
      <PaceButton pace={:normal} chosen={chosen} icon={icons.play} label="Real time"/>
      <PaceButton pace={:fast} chosen={chosen} icon={icons.fast_forward} label="Time-lapse"/>
    </div>
  </fieldset>
}

view PaceButton(pace: Pace, chosen: Pace, icon: Drawing, label: Str) {
  <button
    aria-label={label}
    aria-pressed={pace == chosen}
    data-tip={label}
    on.click={send(:set_pace(pace))}
  >
    <Icon name={icon}/>
  </button>
}

view Extras(report: Report) {
  <fieldset>
    <legend>"More"</legend>
    <div class="segmented">
      <button
        aria-pressed={report.is_riding}
        disabled={report.fleet.is_empty()}
        on.click={send(:toggle_ride)}
      >
        <Icon name={icons.zoom_in}/>
        "Ride along"
      </button>
      <button on.click={send(:resurface)}><Icon name={icons.rotate_ccw}/>"New road"</button>
    </div>
  </fieldset>
}
