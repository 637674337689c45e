dialog { width: min(40rem, 100vw - 24px); max-width: none; border: 1.5px solid var(--ink); background: var(--paper); color: var(--ink) }
dialog h2 { font-size: 1.6rem }

.save form { max-width: none }
.save ol { height: 9.5rem; margin: 0; padding: 6px 10px; overflow-y: auto; border-radius: var(--radius); background: #fbf1dc }
.save li { display: flex; align-items: center; gap: 8px; margin: 2px 0 }
.strip { display: flex; height: 40px }
.strip svg { max-width: 100% }
.strip .unchosen { opacity: 0.3 }
