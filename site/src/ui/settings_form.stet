// What was sold, the town's clearances and the hardware, which apply to every face of the job.
import widgets/toasts
import ../rules/settings {
  Clearance, Range, clearance_range, gap_range, overhang_range, run_range, side_range,
  walkway_range, watts_range,
}
import ../words/lengths { read_exact_length }
import ./limit_field { LimitField }
import ./workspace { change }

pub view SaleForm() {
  <section>
    <Setting label="Panels sold" unit="">
      <LimitField value={workspace.job.sold} on.change={change(job => job.sold = value)}/>
    </Setting>
  </section>
}

pub view ClearancesForm() {
  now = workspace.job.clearances

  <section>
    <h2>"Town clearances"</h2>
    <NumberField
      label="Walkway width"
      number={now.walkway}
      range={walkway_range}
      on.set={change(job => job.clearances.walkway = value)}
    />
    <Margin
      label="From eaves"
      inches={now.eave}
      on.set={change(job => job.clearances.eave = value)}
    />
    <Margin
      label="From ridges"
      inches={now.ridge}
      on.set={change(job => job.clearances.ridge = value)}
    />
    <Margin
      label="From rakes"
      inches={now.rake}
      on.set={change(job => job.clearances.rake = value)}
    />
    <Margin label="From hips" inches={now.hip} on.set={change(job => job.clearances.hip = value)}/>
    <Margin
      label="From valleys"
      inches={now.valley}
      on.set={change(job => job.clearances.valley = value)}
    />
    <Margin
      label="From vents"
      inches={now.vent}
      on.set={change(job => job.clearances.vent = value)}
    />
    <Margin
      label="From chimneys"
      inches={now.chimney}
      on.set={change(job => job.clearances.chimney = value)}
    />
    <Margin
      label="From skylights"
      inches={now.skylight}
      on.set={change(job => job.clearances.skylight = value)}
    />
    <small class="muted">"These start as examples. Type what your town requires."</small>
  </section>
}

pub view HardwareForm() {
  now = workspace.job.hardware

  <section>
    <h2>"Panels and rails"</h2>
    <NumberField
      label="Panel length"
      number={now.length}
      range={side_range}
      on.set={change(job => job.hardware.length = value)}
    />
    <NumberField
      label="Panel width"
      number={now.width}
      range={side_range}
      on.set={change(job => job.hardware.width = value)}
    />
    <NumberField
      label="Gap between"
      number={now.gap}
      range={gap_range}
      on.set={change(job => job.hardware.gap = value)}
    />
    <NumberField
      label="Panel power"
      number={now.watts}
      range={watts_range}
      unit={:watts}
      on.set={change(job => job.hardware.watts = value)}
    />
    <NumberField
      label="Fewest on a rail"
      number={now.shortest_run}
      range={run_range}
      unit={:count}
      on.set={change(job => job.hardware.shortest_run = value)}
    />
    <NumberField
      label="Rail overhang"
      number={now.overhang}
      range={overhang_range}
      on.set={change(job => job.hardware.overhang = value)}
    />
    <label>
      <input
        type="checkbox"
        role="switch"
        checked={now.rows_share_rails}
        on.change={change(job => job.hardware.rows_share_rails = checked)}
      />
      "Rows share a rail"
    </label>
    <small class="muted">"Round sizes up to whole inches."</small>
  </section>
}

view Margin(label: Str, inches: Clearance, on.set: Clearance) {
  <NumberField label={label} number={inches} range={clearance_range} on.set={on.set(value)}/>
}

table Measure | symbol: Str | allowed: Str {
  inches      | "in"        | "whole inches"
  watts       | "W"         | "whole watts"
  count       | ""          | "a count"
}

// It's a text field, since the browser's number field drops letters and marks as they're typed, and
// so makes 3 of 3'.
view NumberField(label: Str, number: Int, range: Range, unit: Measure = :inches, on.set: Int) {
  // This is here so that a key can replace what was typed, even if the number stays the same.
  var pending: Text? = none

  fn accept(typed: Str, step: Int) {
    @pending = none
    entered = if unit == :inches { read_exact_length(typed) } else { typed.trim().to_int() }
    if entered is some(it) and range.least <= it <= range.most {
      on.set((it + step).clamp(range.least, range.most))
    } else {
      toasts.show(
        "{label}: Use {unit.allowed}, from {range.least} to {range.most}.",
        kind: :warning,
      )
    }
  }

  // The browser reports no change if the text is as it was before a step.
  fn finish() {
    if copy @pending is some(typed) { accept(typed, 0) }
  }

  <Setting label={label} unit={unit.symbol}>
    <input
      role="spinbutton"
      aria-valuemin={range.least}
      aria-valuemax={range.most}
      aria-valuenow={number}
      inputmode={if unit == :inches { "text" } else { "numeric" }}
      autocomplete="off"
      value={@pending else "{number}"}
      on.input={@pending = value}
      on.change={accept(value, 0)}
      on.keyup.enter={finish()}
      on.blur={finish()}
      on.keydown={
        if event.ctrl or event.meta or event.alt { return }
        match event.key {
          "ArrowUp" => accept(value, 1)
          "ArrowDown" => accept(value, -1)
          else => return
        }
        event.prevent_default()
      }
    />
  </Setting>
}

view Setting(label: Str, unit: Str, children: view()) {
  <label class="setting">
    <span>{label}</span> children() <span class="muted">" {unit}"</span>
  </label>
}
