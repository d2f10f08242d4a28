// The lists that the crew and the office take away.
import browser
import icons { Icon }
import ../planner
import ./materials { Materials }
import ./materials_table { MaterialsTable }
import ./permission_list { requests }
import ./permission_table { PermissionTable }
import ./spreadsheets { materials_csv, permissions_csv, staking_csv }
import ./staking_list { stakes }
import ./staking_table { StakingTable }

live stake_rows = stakes(planner.survey, planner.line, planner.site, planner.limits)
live request_rows = requests(planner.survey, planner.line, planner.site)
live item_rows = Materials(planner.survey, planner.line, planner.limits).items()

fn download(list: Str, text: Str) {
  Files.download(File([text], "{planner.choice.name()} {list}.csv"))
}

pub view Sheet() {
  <div class="sheet">
    <section id="staking" class="full">
      <Heading title="Staking list" on.download={download("staking", staking_csv(@stake_rows))}>
        if planner.choice is :made_up(_) {
          "Positions are from the plan's southwest corner, and bearings are clockwise from north."
        } else {
          "Positions are in the file's coordinates, and bearings are clockwise from north."
        }
      </Heading>
      <StakingTable rows={@stake_rows}/>
    </section>
    <section id="permissions">
      <Heading
        title="Permissions"
        on.download={download("permissions", permissions_csv(@request_rows))}
      >
        "Tick an owner who refuses, and the guys will keep off that parcel."
      </Heading>
      <PermissionTable rows={@request_rows}/>
    </section>
    <section id="materials">
      <Heading title="Materials" on.download={download("materials", materials_csv(@item_rows))}>
        "For the line as it's drawn."
      </Heading>
      <MaterialsTable rows={@item_rows}/>
    </section>
  </div>
}

view Heading(title: Str, children: view(), on.download) {
  <header>
    <hgroup><h2>{title}</h2><p>children()</p></hgroup>
    <button class="small screen-only" aria-label="Download {title} as CSV" on.click={on.download()}>
      <Icon name={icons.download}/>"CSV"
    </button>
  </header>
}
