dialog { width: min(40rem, 100vw - 24px); max-width: none; margin: auto; border: 1.5px solid var(--ink); background: var(--paper); color: var(--ink) }
dialog h2 { font-size: 1.6rem }

.save form { max-width: none }
.save ol { height: 9.5rem; margin: 0; padding: 6px 10px; overflow-y: auto; border-radius: var(--radius); background: #fbf1dc }
.save li { display: flex; align-items: center; gap: 8px; margin: 2px 0 }
.strip { display: flex; height: 40px }
.strip svg { max-width: 100% }
.strip .unchosen { opacity: 0.3 }

/* The steps scroll, so that the edits stay in view and in one place under them. */
dialog.editor { display: flex; flex-direction: column; gap: 12px; max-height: calc(100dvh - 24px); overflow-wrap: anywhere }
dialog.editor > * { flex: none; margin: 0 }
.editor header { display: flex; flex-wrap: nowrap; align-items: start; justify-content: space-between; gap: 8px }
.editor button { flex: none }
.editor form { display: flex; flex-direction: row; gap: 8px; max-width: none }
.editor form label { flex: 1; min-width: 0 }
.editor form button { align-self: end }
.editor .steps { flex: 0 1 auto; height: 19rem; min-height: 5.5rem; padding: 4px; scroll-padding: 4px; overflow-y: auto; border-radius: var(--radius); background: #fbf1dc }
.steps label { display: flex; align-items: center; gap: 8px; width: auto; padding: 5px 8px; border-radius: 6px; font-weight: 400 }
.steps label > :is(input, svg) { flex: none }
.steps label:has(:checked) { box-shadow: inset 0 0 0 1.5px var(--ink); background: var(--pale-butter) }
.steps .stopped { color: var(--jam); font-weight: 700 }
.steps .why { padding: 0 8px 5px 2rem; color: var(--jam); font-style: italic }
.edits { display: grid; grid: 1fr 1fr / auto-flow 1fr; gap: 8px }
.edits button { min-width: 0; white-space: normal }
.editor .undo-offer { min-height: 2.2rem }
.refusal { color: var(--jam); font-weight: 600 }

dialog.help { display: flex; flex-direction: column; gap: 18px; padding-bottom: 0 }
dialog.help > * { flex: none; margin: 0 }

/* The browser scrolls to the button that has the focus, so that's kept in view from the top. */
dialog.help > footer { position: sticky; bottom: 0; margin-top: -12px; padding: 12px 0 18px; background: var(--paper) }
.help footer:not(.row) button { flex: 1 }

.premise { display: grid; grid-template-columns: 1fr 1fr; align-items: center; gap: 20px }
.premise p { margin-top: 8px; font: 1.1rem/1.35 var(--font-heading) }
.help ul { display: grid; gap: 10px; padding: 0 }
.help li { display: flex; gap: 12px; margin: 0 }
.help li > svg { flex: none; width: 2.2rem; height: 2.2rem; padding: 8px; border-radius: 50%; background: var(--pale-butter) }
