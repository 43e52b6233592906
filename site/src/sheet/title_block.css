.title-block {
  font-size: 0.82rem; overflow-wrap: anywhere;
  > * { padding: 0.6rem 0.8rem; border-top: 1px solid var(--ink) }
}
h2 { font-size: 1.5rem }
h3 { margin-bottom: 0.2rem; font-size: 0.65rem; letter-spacing: 0.07em; text-transform: uppercase; color: #5d616b }
.counts { font-size: 1rem; font-weight: 700 }
ul { display: grid; grid-template-columns: 1fr 1fr; padding: 0; list-style: none }
li { margin: 0 }

i { display: inline-block; width: 1.2rem; height: 0.7rem; margin-inline-end: 0.4rem; print-color-adjust: exact }
.key-panel { border: 1px solid var(--panel-frame); background: var(--panel) }
.key-rail { height: 0.35rem; border-top: 2px dashed var(--rail) }
.key-clear { background: repeating-linear-gradient(135deg, var(--keep-clear) 0 3px, var(--keep-clear-line) 0 4px) }
.key-walkway { background: var(--walkway); opacity: 0.5 }

@media print, (min-width: 900px) {
  .title-block { grid-area: 1 / 2 / 3; border-inline-start: 1px solid var(--ink); > header { border-top: 0 } }
}
