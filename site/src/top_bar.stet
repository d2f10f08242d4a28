import icons { Icon }
import widgets/menus
import ./help { Help }
import ./job_buttons { JobButtons }
import ./planner

pub view TopBar() {
  var shows_help = false

  <header class="top-bar">
    <h1><Icon name={icons.utility_pole}/>"Power Pole Staking"</h1>
    <SiteMenu/>
    <JobButtons/>
    <div class="segmented screen-only" role="group" aria-label="Tool">
      <button aria-pressed={not planner.is_adding} on.click={planner.set_adding(false)}>
        <Icon name={icons.move}/><span>"Move" <span class="wide-only">" poles"</span></span>
      </button>
      <button aria-pressed={planner.is_adding} on.click={planner.set_adding(true)}>
        <Icon name={icons.plus}/><span>"Add" <span class="wide-only">" poles"</span></span>
      </button>
    </div>
    <div class="tools screen-only">
      <button
        class="ghost icon"
        aria-label="Undo"
        data-tip="Undo"
        disabled={not planner.can_undo}
        on.click={planner.undo_change()}
      >
        <Icon name={icons.undo_2}/>
      </button>
      <button
        class="ghost icon"
        aria-label="Redo"
        data-tip="Redo"
        disabled={not planner.can_redo}
        on.click={planner.redo_change()}
      >
        <Icon name={icons.redo_2}/>
      </button>
      <button
        class="ghost icon"
        aria-label="Print"
        data-tip="Print the plan and its lists"
        on.click={Window.print()}
      >
        <Icon name={icons.printer}/>
      </button>
      <button
        class="ghost icon"
        aria-label="Help"
        data-tip="How it works"
        on.click={@shows_help = true}
      >
        <Icon name={icons.circle_question_mark}/>
      </button>
      <menus.Menu class="ghost icon" aria-label="More">
        view label() { <Icon name={icons.ellipsis}/> }
        <menus.MenuItem on.click={planner.clear_line()}>"Remove all new poles"</menus.MenuItem>
        if planner.choice is :made_up(_) {
          <menus.MenuItem on.click={planner.restore_example()}>
            "Go back to the example"
          </menus.MenuItem>
        } else {
          <menus.MenuItem on.click={planner.remove_site()}>"Remove this site"</menus.MenuItem>
        }
      </menus.Menu>
    </div>
  </header>
  if @shows_help { <Help on.close={@shows_help = false}/> }
}

view SiteMenu() {
  fn go_to(title: Str) {
    if planner.menu.first_where(it => it.title() == title) is some(choice) { planner.go_to(choice) }
  }

  <select aria-label="Site" value={planner.choice.title()} on.change={go_to(value)}>
    for choice in planner.menu key choice.title() {
      <option value={choice.title()}>{choice.title()}</option>
    }
  </select>
}
