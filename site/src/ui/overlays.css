.spare, .waiting, .corner, .highlight { vector-effect: non-scaling-stroke }
.spare { fill: none; stroke: var(--ink); stroke-opacity: 0.4 }
.pin { circle { fill: #ffc83d } path { fill: #3b2a00 } }
.waiting { color: var(--primary-text); fill: currentColor; fill-opacity: 0.18; stroke: currentColor; stroke-width: 2; stroke-dasharray: 6 4 }
.clashing { color: #e5392a; fill-opacity: 0.3 }
.corner { fill: var(--background); stroke: var(--ink); stroke-width: 1.5 }
.highlight { fill: none; stroke: #ff8a00; stroke-width: 3.5; stroke-linejoin: round; stroke-linecap: round }
.footprint { fill: #ff8a00; fill-opacity: 0.45 }

@media print { .spare { display: none } }
