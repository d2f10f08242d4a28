// The column beside the map.
import ../planner
import ./inspector { Inspector }
import ./last_move { LastMove }
import ./summary { Totals, Warnings }

pub view Panel() {
  <aside class="panel" aria-label="Findings">
    <Totals/>
    <Warnings/>
    if planner.selected is some(pole) and planner.survey.stations.get(pole) is some(station) {
      <Inspector station={station}/>
    } else {
      <Introduction/>
    }
    if planner.survey_before_move is some(before) { <LastMove before={before}/> }
  </aside>
}

view Introduction() {
  <section class="introduction screen-only">
    <h2>"How a line stands up"</h2>
    <p>
      "Each span pulls on both its poles. On a straight run the pulls cancel. At a corner, a "
      "branch or an end, some " <strong class="pull-word">"pull"</strong> " is left over."
    </p>
    <p>
      "Past the limit, a pole needs a " <strong class="guy-word">"guy"</strong>
      ", a slanting cable to an anchor behind it. The anchor can't go in a road or a driveway, and "
      "whoever owns the land has to agree."
    </p>
    <p class="muted">"Select a pole to see its forces."</p>
  </section>
}
