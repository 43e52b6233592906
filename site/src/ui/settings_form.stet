// What was sold, the town's clearances and the hardware, which apply to every face of the job.
import ../rules/settings { Clearance }
import ./workspace { change }

pub view SaleForm() {
  <section>
    <Setting label="Panels sold" unit="">
      <input
        inputmode="numeric"
        autocomplete="off"
        placeholder="No limit"
        value={workspace.job.sold}
        on.change={change(job => job.sold = value)}
      />
    </Setting>
  </section>
}

pub view ClearancesForm() {
  now = workspace.job.clearances

  <section>
    <h2>"Town clearances"</h2>
    <Setting label="Walkway width" unit="in">
      <input
        type="number"
        min="12"
        max="120"
        value={now.walkway}
        on.change={change(job => job.clearances.walkway = value)}
      />
    </Setting>
    <Margin
      label="From eaves"
      inches={now.eave}
      on.set={change(job => job.clearances.eave = value)}
    />
    <Margin
      label="From ridges"
      inches={now.ridge}
      on.set={change(job => job.clearances.ridge = value)}
    />
    <Margin
      label="From rakes"
      inches={now.rake}
      on.set={change(job => job.clearances.rake = value)}
    />
    <Margin label="From hips" inches={now.hip} on.set={change(job => job.clearances.hip = value)}/>
    <Margin
      label="From valleys"
      inches={now.valley}
      on.set={change(job => job.clearances.valley = value)}
    />
    <Margin
      label="From vents"
      inches={now.vent}
      on.set={change(job => job.clearances.vent = value)}
    />
    <Margin
      label="From chimneys"
      inches={now.chimney}
      on.set={change(job => job.clearances.chimney = value)}
    />
    <Margin
      label="From skylights"
      inches={now.skylight}
      on.set={change(job => job.clearances.skylight = value)}
    />
    <small class="muted">"These start as examples. Type what your town requires."</small>
  </section>
}

pub view HardwareForm() {
  now = workspace.job.hardware

  <section>
    <h2>"Panels and rails"</h2>
    <Setting label="Panel length" unit="in">
      <input
        type="number"
        min="20"
        max="120"
        value={now.length}
        on.change={change(job => job.hardware.length = value)}
      />
    </Setting>
    <Setting label="Panel width" unit="in">
      <input
        type="number"
        min="20"
        max="120"
        value={now.width}
        on.change={change(job => job.hardware.width = value)}
      />
    </Setting>
    <Setting label="Gap between" unit="in">
      <input
        type="number"
        min="0"
        max="6"
        value={now.gap}
        on.change={change(job => job.hardware.gap = value)}
      />
    </Setting>
    <Setting label="Panel power" unit="W">
      <input
        type="number"
        min="1"
        max="2000"
        value={now.watts}
        on.change={change(job => job.hardware.watts = value)}
      />
    </Setting>
    <Setting label="Fewest on a rail" unit="">
      <input
        type="number"
        min="1"
        max="12"
        value={now.shortest_run}
        on.change={change(job => job.hardware.shortest_run = value)}
      />
    </Setting>
    <Setting label="Rail overhang" unit="in">
      <input
        type="number"
        min="0"
        max="6"
        value={now.overhang}
        on.change={change(job => job.hardware.overhang = value)}
      />
    </Setting>
    <label>
      <input
        type="checkbox"
        role="switch"
        checked={now.rows_share_rails}
        on.change={change(job => job.hardware.rows_share_rails = checked)}
      />
      "Rows share a rail"
    </label>
    <small class="muted">"Round sizes up to whole inches."</small>
  </section>
}

view Margin(label: Str, inches: Clearance, on.set: Clearance) {
  <Setting label={label} unit="in">
    <input type="number" min="0" max="120" value={inches} on.change={on.set(value)}/>
  </Setting>
}

view Setting(label: Str, unit: Str, children: view()) {
  <label class="setting">
    <span>{label}</span> children() <span class="muted">" {unit}"</span>
  </label>
}
