// The controls along the bottom of the window.
import icons { Icon }
import ./controls
import ./hand { Tool }

pub view Panel() {
  <section class="panel" aria-label="Controls"><Tools/></section>
}

view Tools() {
  <fieldset>
    <legend>"In your hand"</legend>
    <div class="segmented">
      <ToolButton tool={:bump} icon={icons.mountain} label="Bump"/>
      <ToolButton tool={:pothole} icon={icons.shovel} label="Pothole"/>
      <ToolButton tool={:blade} icon={icons.tractor} label="Blade"/>
    </div>
  </fieldset>
}

view ToolButton(tool: Tool, icon: icons.Drawing, label: Str) {
  <button aria-pressed={controls.tool == tool} on.click={controls.choose_tool(tool)}>
    <Icon name={icon}/>
    {label}
  </button>
}

pub table hint_for(tool: Tool) -> Str {
  :bump    => "Click the road to add a bump, and watch ripples grow behind it."
  :pothole => "Click the road to dig a pothole. Its gravel goes to the shoulders."
  :blade   => "Drag the blade along the road to shave the crests into the troughs."
}
