// Where the technician sets the lead of a pole's guys.
import unicode
import ../lead { Lead, longest_lead, shortest_lead }
import ../planner

pub view LeadField(pole: Size, lead: Lead?) {
  // A finger on another pole selects it before this field's entry arrives. So the field remembers
  // whose lead is being typed, and has no key, which would remove it too soon.
  var typed_for = pole
  var is_refused = false

  task forget_refusal {
    restart on pole, lead

    @is_refused = false
  }

  fn enter(text: Str) {
    figure = unicode.trim(text)
    entered = if figure.to_int() is some(feet) { Lead.of(feet) } else { none }
    @is_refused = entered is none and not figure.is_empty()
    if not @is_refused { planner.set_lead(@typed_for, entered) }
  }

  <div class="lead-field">
    <label for="guy-lead">"Guy lead"</label>
    <span class="input">
      <input
        id="guy-lead"
        aria-label="Guy lead"
        aria-describedby="guy-lead-hint"
        inputmode="numeric"
        autocomplete="off"
        value={lead.map(feet => "{feet}") else ""}
        on.focus={@typed_for = pole}
        on.change={enter(value)}
      />
      <span>"ft"</span>
    </span>
    <small
      id="guy-lead-hint"
      aria-live="polite"
      class={if @is_refused { "danger" } else { "muted" }}
    >
      if @is_refused {
        "Enter a whole number from {shortest_lead} to {longest_lead}, or leave it blank."
      } else {
        "From {shortest_lead} to {longest_lead} ft. Blank lets the page choose."
      }
    </small>
  </div>
}
