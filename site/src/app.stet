import widgets/shortcuts
import widgets/toasts
import widgets/tooltips
import ./keys
import ./limits_form { LimitsForm }
import ./map/legend { Legend }
import ./map/map { PlanMap }
import ./panel/panel { Panel }
import ./sheet/sheet { Sheet }
import ./top_bar { TopBar }

view Page() {
  var listener = shortcuts.Listener()

  <div
    class="app"
    on.keydown={if @listener.press(event, keys.commands) is some(action) { keys.run(action) }}
  >
    <TopBar/>
    <main>
      <div class="workspace">
        <div class="drawing-board">
          <PlanMap/>
          <Legend/>
          <LimitsForm/>
        </div>
        <Panel/>
      </div>
      <Sheet/>
    </main>
    <toasts.ToastList/>
    <tooltips.Tooltips/>
  </div>
}
