import widgets/shortcuts
import widgets/toasts
import widgets/tooltips
import ./keys
import ./limits_form { LimitsForm }
import ./map/hint { Hint }
import ./map/legend { Legend }
import ./map/map { PlanMap }
import ./panel/panel { Panel }
import ./sheet/sheet { Sheet }
import ./top_bar { TopBar }
import ./unsaved_notice { UnsavedNotice }

view Page() {
  var listener = shortcuts.Listener()

  <div
    class="app"
    on.keydown={if @listener.press(event, keys.commands) is some(action) { keys.run(action) }}
  >
    <TopBar/>
    <UnsavedNotice/>
    <main>
      <div class="workspace">
        <div class="drawing-board">
          <div class="map-frame"><Hint/><PlanMap/></div>
          <Legend/>
        </div>
        <Panel/>
        <LimitsForm/>
      </div>
      <Sheet/>
    </main>
    <toasts.ToastList/>
    <tooltips.Tooltips/>
  </div>
}
