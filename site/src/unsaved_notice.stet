import icons { Icon }
import ./map/pointer
import ./planner

// This stays for as long as the work isn't saved, so it isn't a toast.
pub view UnsavedNotice() {
  var is_shown = false

  // The notice moves the map as it comes and goes, so it waits for a press on the map to end.
  task follow_saves {
    run while not pointer.is_pressed
    restart on planner.is_unsaved

    // A typed limit is saved just before the map hears of the press that entered it.
    await sleep(0s)
    @is_shown = planner.is_unsaved
  }

  if @is_shown {
    <p class="unsaved screen-only" role="alert">
      <Icon name={icons.triangle_alert}/>
      <span>"Not saved on this device. Use Save job to keep this work."</span>
    </p>
  }
}
