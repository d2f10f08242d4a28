import ../line { pole_name }
import ../planner
import ../survey { Survey }
import ./effects { Effects }

pub view LastMove(before: Survey) {
  live changed = Effects(before, planner.survey, planner.site)

  <section class="last-move screen-only">
    <h2>"What this move changed"</h2>
    <ul>
      for effect in @changed.poles {
        <li>
          <strong>{pole_name(effect.pole)}</strong>
          " {effect.before.with_commas()} → {effect.after.with_commas()} lb"
          if effect.bracing != "" { ", " <em>"now {effect.bracing}"</em> }
        </li>
      }
      for name in @changed.added { <li class="owner">"{name} joins the permission list"</li> }
      for name in @changed.dropped { <li class="owner">"{name} leaves the permission list"</li> }
      if @changed == (Effects { poles: [], added: [], dropped: [] }) {
        <li class="muted">"The pulls and the permissions are the same."</li>
      }
    </ul>
  </section>
}
