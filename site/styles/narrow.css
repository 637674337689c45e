/* A routine's buttons go under its name, to leave the minutes their room. */
@media (width < 1100px) {
  .timeline { --label-width: 250px }
  .lane > :first-child { flex-wrap: wrap; padding: 3px 6px }
  .routine .name { flex-basis: calc(100% - 80px) }
  .routine .do-now { margin-left: 0 }
}

@media (width < 900px) {
  .game, .game.theatre { grid-template-columns: minmax(0, 1fr); padding: 0 8px 12px }
  .side-panel { height: 22rem }
  .top h1 { font-size: 1.35rem }
  .logo { width: 1.8rem }
}

/* This is 600px at the usual font size, and more as the text grows. */
@media (width < 37.5em) {
  .top h1 { flex: 1 }
  .controls { width: 100% }
  .clock { flex-direction: row-reverse; justify-content: start; flex: 1; margin-right: 0 }
  .clock small { white-space: normal; line-height: 1.1 }
  .play { min-width: 3.6rem }

  /* The buttons keep their words for screen readers. */
  .controls button span { position: absolute; width: 1px; overflow: hidden; clip-path: inset(50%) }

  .stage .room span { padding: 0 3px }

  .ending { padding: 8px }
  .ending section { grid-template-columns: 1fr 1fr; gap: 10px; padding: 8px; scroll-margin-top: 6rem }
  .ending section > div { gap: 6px }
  .ending h2 { font-size: 1.15rem }
  .ending p { font-size: 0.85rem }

  .timeline { --label-width: 176px }
  .routine .do-now { width: 100%; height: 30px; margin: 3px 0 4px; font-size: 0.9rem }
  .routine :is(.icon, .edit) { width: 40px }

  dialog { padding: 14px }
  dialog.editor { gap: 8px; padding: 12px }
  .editor h2 { font-size: 1.2rem }
  .edits { grid: auto-flow / 1fr 1fr }
  .edits button { padding-inline: 4px }
  .editor :is(.guide, .refusal, .undo-offer) { min-height: 2lh }

  .premise { grid-template-columns: 1fr; gap: 12px }
  .premise .fall { width: min(100%, 36dvh); margin: auto }
  .toasts { --toasts-inset: 64px auto auto 16px }
}

/* A phone on its side. */
@media (height < 500px) {
  dialog.editor { gap: 6px; padding: 10px }
  .editor .steps { min-height: 4.2rem }

  dialog.help { padding-top: 12px }
  dialog.help > footer { padding: 8px 0 10px }
  .premise { grid-template-columns: 2fr 3fr }
}

/* With large text, a bar that stayed at the top would take most of a phone's screen. */
@media (height < 20em) or (width < 20em) {
  .top { position: static }
}

/* A phone with large text. */
@media (width < 20em) {
  .top h1 { font-size: 1rem }
  .game:not(.theatre) .clock { flex-basis: 100% }
  .lived button { max-width: 100%; white-space: normal }
  .edits { grid: auto-flow / 1fr }
  .toast { flex-wrap: wrap; justify-content: end }
  .toast > span { flex-basis: 100% }
}
