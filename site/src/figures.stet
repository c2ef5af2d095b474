// The figures in the corner of the window.
import ./lane_table { LaneTable }
import ./record
import ./report { Report }

pub view Figures(report: Report, second: Int) {
  <aside class="figures" aria-label="Figures">
    <LaneTable label="Each lane's figures" rows={lane_table.rows_for(report.readings)}/>
    <dl class="clock"><Figure title="Road time" value={record.clock_text(second)}/></dl>
    <dl class="ledger">
      <Figure title="Gravel on the road" value="{report.liters.road.with_commas()} L"/>
      <Figure title="On the shoulders" value="{report.liters.shoulders.with_commas()} L"/>
      <Figure title="On the blade" value="{report.liters.blade.with_commas()} L"/>
    </dl>
  </aside>
}

view Figure(title: Str, value: Str) {
  <div><dt>{title}</dt><dd>{value}</dd></div>
}
