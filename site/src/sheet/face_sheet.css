/* A sheet is paper in any theme, and spares the printer's ink. */
.sheet {
  --background: white;
  --paper: white;
  --deck: white;
  --panel: #dce8fa;
  --panel-frame: #1c3f7c;
  --panel-cells: none;
  --rail: #1c3f7c;
  --keep-clear: #fff7e4;
  --shade: #a99bc9;

  display: grid; grid-template-columns: minmax(0, 1fr); border: 1.5px solid var(--ink);
  background: white; color: var(--ink); font-variant-numeric: tabular-nums;
}
.drawing { display: block; width: 100% }

/* At the bottom, the zoom buttons would hide the last dimension. */
.figure :global(:has(> button)) { inset: 0.4rem 0.4rem auto auto; flex-direction: column }

text { fill: var(--ink); stroke: white; stroke-width: 3; paint-order: stroke }
.run-name { fill: #1c3f7c; stroke: none; font-weight: 700 }

.tables {
  display: flex; flex-wrap: wrap; align-content: start; gap: 0.6rem 1.5rem;
  padding: 0.5rem 1rem 0.75rem; border-top: 1px solid var(--ink);
  > div { flex: 1 1 19rem; min-width: 0 }
  :global(table) { min-width: 0 !important; table-layout: auto }
  :global(:is(tr, th, td)) { background: none }
  :global(:is(th, td)) { height: auto; padding: 0.25em 0.5em; font-size: 0.8rem; white-space: nowrap }
}
.note { width: 100%; font-size: 0.78rem }
.refusal { color: var(--alarm); font-size: 1rem; font-weight: 600 }

@media print, (min-width: 900px) {
  .sheet { grid-template: auto 1fr / minmax(0, 1fr) 14rem }
}

@media screen {
  .sheet { box-shadow: 0 0 0 0.75rem white, 0 0.3rem 1.2rem 0.75rem #0003 }
}

@media print {
  .sheet + .sheet { break-before: page }
  .drawing { max-height: 4.7in }
  .figure :global(button) { display: none }

  /* Paper gets the whole drawing, however it's zoomed on the screen. */
  .figure :global(.zoomable-picture) { translate: none !important; scale: none !important; transition: none !important }
  .tables :global(:is(th, td)) { font-size: 0.68rem }
}
