.patterns { position: absolute; width: 0; height: 0 }
.shingle { fill: var(--shingle) }
.shingle-line { stroke: var(--shingle-line); stroke-width: 0.4 }
.hatch { fill: var(--keep-clear) }
.hatch-line { fill: var(--keep-clear-line) }

.border, .margin, .mark > *, .panel, .cells, .rail, .bare-rails, .footsteps { vector-effect: non-scaling-stroke }

.deck { fill: var(--deck, url(#shingles)) }
.border { fill: none; stroke: var(--ink); stroke-width: 2; stroke-linejoin: round }
.setback { fill: none; stroke-linecap: round }
.margin { stroke: var(--keep-clear-line) }

.mark-vent { fill: #d5d9de; stroke: #3c434d; .inset { fill: #3c434d } }
.mark-chimney { fill: #b5533c; stroke: #5e2517; .inset { fill: #38201a } }
.mark-skylight { fill: #f4f7f9; stroke: #35617a; .inset { fill: #a5dcf3 } }
.mark-shade { fill: var(--shade); fill-opacity: 0.55 }
.mark-walkway { fill: var(--walkway); fill-opacity: 0.2; stroke: var(--walkway); stroke-dasharray: 5 4 }

.walkway { fill: var(--walkway); fill-opacity: 0.45 }
.footsteps { fill: none; stroke: var(--walkway-ink); stroke-width: 3; stroke-linecap: round; stroke-dasharray: 0 8 }
.walkway-width { fill: var(--walkway-ink); text { fill: var(--paper); font-weight: 700 } }

.panel { fill: var(--panel, url(#glass)); stroke: var(--panel-frame, #dfe8f7) }
.cells { stroke: var(--panel-cells, #ffffff1f) }
.rail { stroke: var(--rail, #cfdcf2b0); stroke-width: 1.5; stroke-dasharray: 7 3 }
.bare-rails { stroke: var(--rail, var(--ink)); stroke-width: 2 }
