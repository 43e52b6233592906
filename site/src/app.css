.bench { display: grid; grid-template: "board" "findings" "settings" / minmax(0, 1fr) }
.board { grid-area: board; display: flex; flex-direction: column; background: var(--paper) }
.face { display: flex; flex: 1; flex-direction: column; margin: 0; padding: 0 }
.easel { position: relative; flex: 1; min-height: min(62vw, 26rem) }
.findings { grid-area: findings }
.settings { grid-area: settings }

@media screen and (min-width: 1000px) {
  .app { display: grid; grid-template-rows: auto minmax(0, 1fr); height: 100dvh }
  .bench { grid-template: "settings board findings" minmax(0, 1fr) / 13.5rem minmax(0, 1fr) 17.5rem }
  .easel { min-height: 10rem }
  .sidebar { display: flex; flex-direction: column; overflow-y: auto }
  .board { border-inline: 1px solid var(--border) }
}
