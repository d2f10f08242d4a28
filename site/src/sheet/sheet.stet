// The lists that the crew and the office take away.
import ./materials_table { MaterialsTable }
import ./permission_table { PermissionTable }
import ./staking_table { StakingTable }

pub view Sheet() {
  <div class="sheet">
    <section id="staking" class="full">
      <header>
        <hgroup>
          <h2>"Staking list"</h2>
          <p>
            "Positions are from the plan's southwest corner, and bearings are clockwise from north."
          </p>
        </hgroup>
      </header>
      <StakingTable/>
    </section>
    <section id="permissions">
      <header>
        <hgroup>
          <h2>"Permissions"</h2>
          <p>"Tick an owner who refuses, and the guys will keep off that parcel."</p>
        </hgroup>
      </header>
      <PermissionTable/>
    </section>
    <section id="materials">
      <header>
        <hgroup><h2>"Materials"</h2><p>"For the line as it's drawn."</p></hgroup>
      </header>
      <MaterialsTable/>
    </section>
  </div>
}
