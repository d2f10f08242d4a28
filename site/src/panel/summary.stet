import icons { Icon }
import ../line { pole_name }
import ../map/camera
import ../planner
import ../sheet/materials { Materials }
import ./notices { notices }

pub view Totals() {
  live counted = Materials(planner.survey, planner.line, planner.limits)
  live owners = planner.survey.owners(planner.site).size

  <nav class="totals" aria-label="Totals">
    <a href="#staking"><Total count={@counted.poles} one="new pole" many="new poles"/></a>
    <a href="#materials"><Total count={@counted.route_feet} one="ft of line" many="ft of line"/></a>
    <a href="#materials"><Total count={@counted.anchors} one="guy" many="guys"/></a>
    <a href="#permissions"><Total count={@owners} one="owner" many="owners"/></a>
  </nav>
}

view Total(count: Int, one: Str, many: Str) {
  <strong>"{count.with_commas()}"</strong>
  if count == 1 { "{one}" } else { "{many}" }
}

pub view Warnings() {
  live count = planner.survey.warning_count()

  <section class="warnings" class.is-clear={@count == 0}>
    <h2 role="status">
      if @count == 0 {
        <Icon name={icons.circle_check}/>"No warnings. Ready to stake."
      } else {
        <Icon name={icons.triangle_alert}/>"{@count.with_noun("warning")}"
      }
    </h2>
    <ul>
      for i, notice in notices(planner.survey, planner.line, planner.limits) key i {
        <li>
          <span>{notice.text}</span>
          if notice.pole is some(pole) and planner.selected != pole {
            <button class="link screen-only" on.click={show_pole(pole)}>
              "Show {pole_name(pole)}"
            </button>
          }
        </li>
      }
    </ul>
  </section>
}

fn show_pole(index: Size) {
  planner.select(index)
  camera.bring_into_view(planner.line.poles[index].at)
  Window.focus("pole-{index}")
}
