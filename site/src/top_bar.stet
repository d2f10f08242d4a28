import icons { Icon }
import widgets/menus
import ./help { Help }
import ./place { Place }
import ./planner

pub view TopBar() {
  var shows_help = false

  <header class="top-bar">
    <h1><Icon name={icons.utility_pole}/>"Power Pole Staking"</h1>
    <select aria-label="Site" value={planner.place} on.change={planner.go_to(value)}>
      for place in Place.all { <option value={place.name}>{place.title}</option> }
    </select>
    <div class="segmented screen-only" role="group" aria-label="Tool">
      <button aria-pressed={not planner.is_adding} on.click={planner.set_adding(false)}>
        <Icon name={icons.move}/><span>"Move" <span class="wide-only">" poles"</span></span>
      </button>
      <button aria-pressed={planner.is_adding} on.click={planner.set_adding(true)}>
        <Icon name={icons.plus}/><span>"Add" <span class="wide-only">" poles"</span></span>
      </button>
    </div>
    <div class="tools screen-only">
      <button
        class="ghost icon"
        aria-label="Undo"
        data-tip="Undo"
        disabled={not planner.can_undo}
        on.click={planner.undo_change()}
      >
        <Icon name={icons.undo_2}/>
      </button>
      <button
        class="ghost icon"
        aria-label="Redo"
        data-tip="Redo"
        disabled={not planner.can_redo}
        on.click={planner.redo_change()}
      >
        <Icon name={icons.redo_2}/>
      </button>
      <button
        class="ghost icon"
        aria-label="Print"
        data-tip="Print the plan and its lists"
        on.click={Window.print()}
      >
        <Icon name={icons.printer}/>
      </button>
      <button
        class="ghost icon"
        aria-label="Help"
        data-tip="How it works"
        on.click={@shows_help = true}
      >
        <Icon name={icons.circle_question_mark}/>
      </button>
      <menus.Menu class="ghost icon" aria-label="More">
        view label() { <Icon name={icons.ellipsis}/> }
        <menus.MenuItem on.click={planner.clear_line()}>"Remove all new poles"</menus.MenuItem>
        <menus.MenuItem on.click={planner.restore_example()}>
          "Go back to the example"
        </menus.MenuItem>
      </menus.Menu>
    </div>
  </header>
  if @shows_help { <Help on.close={@shows_help = false}/> }
}
