import ../planner

pub view Legend() {
  <ul class="legend" aria-label="Legend">
    <Entry name="Unbalanced pull">
      <path class="pull" d="M 1 5.5 H 14 V 2 L 23 7 L 14 12 V 8.5 H 1 Z"/>
    </Entry>
    <Entry name="Guy and anchor">
      <path class="bracing" d="M 1 5.8 H 15 V 3.5 H 22 V 10.5 H 15 V 8.2 H 1 Z"/>
    </Entry>
    <Entry name="Warning"><circle class="fault" cx="12" cy="7" r="6"/></Entry>
    <Entry name="Permission needed">
      <rect class="needed" x="2" y="1" width="20" height="12"/>
    </Entry>
    if planner.choice is :opened(_) {
      <Entry name="Unmapped land">
        <path
          class="unmapped"
          d="M 2 1 H 22 V 13 H 2 Z M 2 1 L 12 13 L 22 1 M 2 13 L 12 1 L 22 13"
        />
      </Entry>
    }
    <Entry name="Farm's service ring"><circle class="service" cx="12" cy="7" r="6"/></Entry>
    <Entry name="Service wire"><path class="service-wire" d="M 0 7 H 24"/></Entry>
    <Entry name="Existing line"><path class="existing" d="M 0 7 H 24"/></Entry>
  </ul>
}

view Entry(name: Str, children: view()) {
  <li><svg viewBox="0 0 24 14" width="24" height="14" aria-hidden="true">children()</svg>{name}</li>
}
