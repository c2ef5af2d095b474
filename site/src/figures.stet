// The figures in the corner of the window.
import ./report { Report }

pub view Figures(report: Report) {
  <aside class="figures" aria-label="Figures">
    <dl class="ripples">
      if report.ripples is some(ripples) {
        <Figure title="Ripple height" value="{(ripples.height * 100).to_fixed(0)} cm"/>
        <Figure title="Crest to crest" value="{ripples.spacing.to_fixed(2)} m"/>
      } else {
        <Figure title="Ripple height" value="none"/>
        <Figure title="Crest to crest" value="none"/>
      }
      <Figure title="Wheels in the air" value="{(report.airborne * 100).to_fixed(0)}%"/>
    </dl>
    <dl class="ledger">
      <Figure title="Gravel on the road" value="{report.liters.road.with_commas()} L"/>
      <Figure title="On the shoulders" value="{report.liters.shoulders.with_commas()} L"/>
      <Figure title="On the blade" value="{report.liters.blade.with_commas()} L"/>
    </dl>
  </aside>
}

view Figure(title: Str, value: Str) {
  <div><dt>{title}</dt><dd>{value}</dd></div>
}
