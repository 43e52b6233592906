.ruler {
  path { stroke: var(--ink); vector-effect: non-scaling-stroke }
  text { fill: var(--ink); text-anchor: end }
}
