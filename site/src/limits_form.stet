import ./limits { Circuit, Limits }
import ./planner

pub view LimitsForm() {
  live now = planner.limits

  <section class="limits" aria-labelledby="limits-title">
    <h2 id="limits-title">"Crew's limits"</h2>
    <Field label="Longest span" in_use={@now.longest_span} unit="ft">
      <input
        aria-label="Longest span"
        inputmode="numeric"
        value={@now.longest_span}
        on.change={planner.set_limits(Limits { ..planner.limits, longest_span: value })}
      />
    </Field>
    <Field label="Tension in each wire" in_use={@now.wire_tension} unit="lb">
      <input
        aria-label="Tension in each wire"
        inputmode="numeric"
        value={@now.wire_tension}
        on.change={planner.set_limits(Limits { ..planner.limits, wire_tension: value })}
      />
    </Field>
    <label class="circuit">
      "Circuit"
      <select
        class="screen-only"
        aria-label="Circuit"
        value={@now.circuit}
        on.change={planner.set_limits(Limits { ..planner.limits, circuit: value })}
      >
        for circuit in Circuit.all { <option value={circuit.name}>{circuit.label}</option> }
      </select>
      <strong class="on-paper">{@now.circuit.label}</strong>
    </label>
    <Field label="Unguyed pull limit" in_use={@now.pole_limit} unit="lb">
      <input
        aria-label="Unguyed pull limit"
        inputmode="numeric"
        value={@now.pole_limit}
        on.change={planner.set_limits(Limits { ..planner.limits, pole_limit: value })}
      />
    </Field>
    <Field label="Guy rating" in_use={@now.guy_rating} unit="lb">
      <input
        aria-label="Guy rating"
        inputmode="numeric"
        value={@now.guy_rating}
        on.change={planner.set_limits(Limits { ..planner.limits, guy_rating: value })}
      />
    </Field>
  </section>
}

// A field may hold a figure that hasn't been entered yet, so a printout gives the one that's in
// use.
view Field(label: Str, in_use: Int, unit: Str, children: view()) {
  <label>
    {label}
    <span class="input screen-only">children() <span>{unit}</span></span>
    <strong class="on-paper">"{in_use.with_commas()} {unit}"</strong>
  </label>
}
