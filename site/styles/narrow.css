/* A routine's buttons go under its name, to leave the minutes their room. */
@media (width < 1100px) {
  .timeline { --label-width: 250px }
  .lane > :first-child { flex-wrap: wrap; padding: 3px 6px }
  .routine .name { flex-basis: calc(100% - 80px) }
  .routine .do-now { margin-left: 0 }
}

@media (width < 900px) {
  .game, .game.theatre { grid-template-columns: minmax(0, 1fr); padding: 0 8px 12px }
  .side-panel { height: 22rem }
  .top { flex-wrap: wrap; row-gap: 2px }
  .top h1 { font-size: 1.35rem }
  .logo { width: 1.8rem }
}

@media (width < 600px) {
  .top h1 { margin-right: auto }
  .controls { width: 100% }
  .clock { flex-direction: row-reverse; margin-right: auto }
  .play { min-width: 3.6rem }

  /* The buttons keep their words for screen readers. */
  .controls button span { position: absolute; width: 1px; overflow: hidden; clip-path: inset(50%) }

  .stage .room span { padding: 0 3px }

  .ending { padding: 8px }
  .ending section { grid-template-columns: 1fr 1fr; gap: 10px; padding: 8px; scroll-margin-top: 6rem }
  .ending section > div { gap: 6px }
  .ending h2 { font-size: 1.15rem }
  .ending p { font-size: 0.85rem }

  .timeline { --label-width: 176px }
  .routine .do-now { width: 100%; height: 30px; margin: 3px 0 4px; font-size: 0.9rem }
  .routine :is(.icon, .edit) { width: 40px }

  dialog { padding: 14px }
  dialog.editor { gap: 8px; padding: 12px }
  .editor h2 { font-size: 1.2rem }
  .edits { grid: auto-flow / 1fr 1fr }
  .editor :is(.guide, .refusal, .undo-offer) { min-height: 2lh }

  .premise { grid-template-columns: 1fr; gap: 12px }
  .premise .fall { width: min(100%, 36dvh); margin: auto }
  .toasts { --toasts-inset: 64px auto auto 16px }
}

/* A phone on its side. */
@media (height < 500px) {
  dialog.editor { gap: 6px; padding: 10px }
  .editor .steps { min-height: 4.2rem }

  dialog.help { padding-top: 12px }
  dialog.help > footer { padding: 8px 0 10px }
  .premise { grid-template-columns: 2fr 3fr }
}
