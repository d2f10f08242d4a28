import ./limits { Circuit, Limits }
import ./planner

pub view LimitsForm() {
  live now = planner.limits

  <section class="limits" aria-labelledby="limits-title">
    <h2 id="limits-title">"Crew's limits"</h2>
    <Field label="Longest span" unit="ft">
      <input
        aria-label="Longest span"
        inputmode="numeric"
        value={@now.longest_span}
        on.change={planner.set_limits(Limits { ..planner.limits, longest_span: value })}
      />
    </Field>
    <Field label="Tension in each wire" unit="lb">
      <input
        aria-label="Tension in each wire"
        inputmode="numeric"
        value={@now.wire_tension}
        on.change={planner.set_limits(Limits { ..planner.limits, wire_tension: value })}
      />
    </Field>
    <label class="circuit">
      "Circuit"
      <select
        aria-label="Circuit"
        value={@now.circuit}
        on.change={planner.set_limits(Limits { ..planner.limits, circuit: value })}
      >
        for circuit in Circuit.all { <option value={circuit.name}>{circuit.label}</option> }
      </select>
    </label>
    <Field label="Unguyed pull limit" unit="lb">
      <input
        aria-label="Unguyed pull limit"
        inputmode="numeric"
        value={@now.pole_limit}
        on.change={planner.set_limits(Limits { ..planner.limits, pole_limit: value })}
      />
    </Field>
    <Field label="Guy rating" unit="lb">
      <input
        aria-label="Guy rating"
        inputmode="numeric"
        value={@now.guy_rating}
        on.change={planner.set_limits(Limits { ..planner.limits, guy_rating: value })}
      />
    </Field>
  </section>
}

view Field(label: Str, unit: Str, children: view()) {
  <label>{label} <span class="input">children() <span>{unit}</span></span></label>
}
