dialog { width: min(40rem, 100vw - 24px); max-width: none; margin: auto; border: 1.5px solid var(--ink); background: var(--paper); color: var(--ink) }
dialog h2 { font-size: 1.6rem }

.save form { max-width: none }
.save ol { height: 9.5rem; margin: 0; padding: 6px 10px; overflow-y: auto; border-radius: var(--radius); background: #fbf1dc }
.save li { display: flex; align-items: center; gap: 8px; margin: 2px 0 }
.strip { display: flex; height: 40px }
.strip svg { max-width: 100% }
.strip .unchosen { opacity: 0.3 }

dialog.help { display: grid; gap: 18px }
dialog.help > * { margin: 0 }
.premise { display: grid; grid-template-columns: 1fr 1fr; align-items: center; gap: 20px }
.premise p { margin-top: 8px; font: 1.1rem/1.35 var(--font-heading) }
.help ul { display: grid; gap: 10px; padding: 0 }
.help li { display: flex; gap: 12px; margin: 0 }
.help li > svg { flex: none; width: 2.2rem; height: 2.2rem; padding: 8px; border-radius: 50%; background: var(--pale-butter) }
