// The lists that the crew and the office take away.
import ./staking_table { StakingTable }

pub view Sheet() {
  <div class="sheet">
    <section id="staking" class="full">
      <header>
        <hgroup>
          <h2>"Staking list"</h2>
          <p>
            "Positions are from the plan's southwest corner, and bearings are clockwise from north."
          </p>
        </hgroup>
      </header>
      <StakingTable/>
    </section>
  </div>
}
