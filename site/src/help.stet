import widgets/dialog
import widgets/shortcuts
import ./keys
import ./lead { longest_lead, longest_own_lead, shortest_lead, shortest_own_lead, usual_lead }

pub view Help(on.close) {
  <dialog.Dialog class="help" aria-label="Help" on.close={on.close()}>
    <h2>"How it's worked out"</h2>
    <ul>
      <li>
        <strong>"Pull. "</strong>
        "Each span pulls with the tension of all its wires. Those pulls are added by direction at "
        "each pole, and rounded to the nearest pound."
      </li>
      <li>
        <strong>"Guys. "</strong>
        "A guy is attached 30 ft up, and is anchored {usual_lead} ft behind the pull. "
        "If that won't do, leads from {shortest_own_lead} to {longest_own_lead} ft are tried, and "
        "then a splayed pair."
      </li>
      <li>
        <strong>"Guy lead. "</strong>
        "To choose how far from a pole its anchors stand, select it and enter "
        "{shortest_lead} to {longest_lead} ft. Only that lead is tried, as one guy and then as a "
        "pair, and the pole gets a warning if neither fits. Over {longest_own_lead} ft, a guy also "
        "keeps 5 ft from other poles. Blank lets the page choose."
      </li>
      <li>
        <strong>"Anchors "</strong>
        "keep 3 ft from roads, driveways, creeks and refused land, and out of ponds and "
        "buildings. A guy can't pass over any of those."
      </li>
      <li>
        <strong>"Wires. "</strong>
        "A guy keeps 5 ft from every wire that isn't on its own pole. If two poles' guys come "
        "within 5 ft, both poles get a warning."
      </li>
      <li>
        <strong>"Permission "</strong>
        "is needed for each parcel under a pole, an anchor, a span, a guy or the wire to a "
        "farm's meter."
      </li>
      <li>
        <strong>"Unmapped land "</strong>
        "is in no parcel. A pole or an anchor on it gets a warning, and so does a span with more "
        "than 5 ft over it."
      </li>
    </ul>
    <p class="muted">
      "This is a sketch on flat ground. It leaves out wind, ice, sag and soil, so it's no "
      "substitute for an engineer's design."
    </p>
    <h2>"Your own site"</h2>
    <p>
      "“Open job” reads a GeoJSON file in feet east and north. Each feature needs a “kind”: parcel, "
      "road, driveway, creek, building, pond, farm, existing line or tap. “Save job” downloads "
      "such a file, with the line, its leads, the refusals and the limits."
    </p>
    <h2>"Keys"</h2>
    <p>
      "Tab goes from pole to pole, and Enter to its panel. The arrows move one by a foot, or by "
      "ten with Shift. Ctrl and the wheel zoom the map, and the arrows pan it while no pole is "
      "selected."
    </p>
    <shortcuts.Sheet commands={keys.commands.filter(command => command.keys != "backspace")}/>
    <footer><button on.click={on.close()}>"Close"</button></footer>
  </dialog.Dialog>
}
