@import "stet/look";

@palette { color: #1f4f9c; gray: warm }

:root {
  --font-size: 14px;
  --spacing: 3.5px;

  --paper: light-dark(#f8f5ee, #1b1d22);
  --ink: light-dark(#33363d, #d3d6dd);
  --shingle: light-dark(#d9d6cf, #41444c);
  --shingle-line: light-dark(#c2beb5, #34373e);
  --keep-clear: light-dark(#fbe5b4, #5c4a26);
  --keep-clear-line: light-dark(#e9b24f, #987327);
  --shade: light-dark(#6a559c, #9a84d6);
  --walkway: light-dark(#3dbb7d, #35a971);
  --walkway-ink: light-dark(#11623c, #8be3b5);
  --alarm: light-dark(#b9281c, #ff9388);
}

h1, h2, h3, p, dl, ol, ul { margin: 0 }

/* Every picture of a roof. Its labels are scaled by the frame's unit, so 14px suits any roof. */
.drawing {
  user-select: none;
  text { font-size: 14px; text-anchor: middle; dominant-baseline: central }
  .edge-label { fill: var(--ink); font-size: 15px }
}

/* The columns on either side of the plan. */
.sidebar {
  font-variant-numeric: tabular-nums;
  h2 { font-size: 0.9rem; font-weight: 650 }
}
:where(.sidebar > section) { display: grid; gap: 0.5rem; padding: 0.9rem 1rem }
.sidebar > section + section { border-top: 1px solid var(--border) }

/* In their usual corner, toasts would cover the fields that they're often about. */
@media (min-width: 1000px) { .toasts { --toasts-inset: auto 18.5rem 1rem auto } }

@page { size: landscape; margin: 0.4in }
