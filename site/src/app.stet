import icons { Icon }
import ./map/map { PlanMap }

view Page() {
  <div class="app">
    <header class="top-bar">
      <h1><Icon name={icons.utility_pole}/>"Power Pole Staking"</h1>
    </header>
    <main>
      <div class="workspace"><PlanMap/></div>
    </main>
  </div>
}
