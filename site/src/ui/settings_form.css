section { gap: 0.35rem }
h2 { margin-bottom: 0.2rem }
label { margin: 0; font-weight: 400 }
label:has([role=switch]) { margin-top: 0.4rem }
.setting {
  display: grid; grid-template-columns: 1fr 3.9rem 0.8rem; gap: 0.3rem; align-items: center;
  input { width: 100%; min-width: 0; padding-inline: 0.5rem 0.15rem }
}
