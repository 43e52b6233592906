.help { width: min(46rem, 100vw - 2rem); max-width: none; > button { float: inline-end; margin-top: 1rem } }
.halves { display: grid; grid-template-columns: repeat(auto-fit, minmax(15rem, 1fr)); gap: 1.5rem 2.5rem }
section { display: grid; align-content: start; gap: 0.8rem }
h2 { font-size: 1.15rem }
