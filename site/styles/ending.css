.ending {
  position: relative;
  display: grid;
  grid-template-columns: minmax(0, 1fr);
  place-items: center;
  padding: 4%;
  background: #2b1d2499;
  animation: fade-in 0.3s;

  section {
    display: grid;
    grid-template-columns: 3fr 2fr;
    align-items: center;
    gap: 20px;
    width: 100%;
    padding: 16px;
    border: 1.5px solid var(--ink);
    border-radius: 16px;
    background: var(--paper);
    color: var(--ink);
  }

  section > div { display: grid; gap: 12px; justify-items: start }
  h2 { font-size: 1.8rem; line-height: 1.1 }
  p { font: 1.05rem/1.35 var(--font-heading) }

  /* The verdict waits for the toast to land. */
  h2, p { animation: fade-in 0.3s 1.6s backwards }
}

.first-stop { display: grid; justify-items: start; gap: 6px; color: var(--jam); overflow-wrap: anywhere }

/* An ending can be taller than the picture, and then the stage grows to fit it. */
.stage:has(.ending) {
  display: grid;
  grid-template-columns: minmax(0, 1fr);

  > * { grid-area: 1 / 1 }
}

/* Where the words need the whole width, the picture goes above them. */
@container (width < 18em) {
  .stage .ending section { grid-template-columns: minmax(0, 1fr) }
  .ending .fall { max-width: 200px; margin: auto }
  .ending button { max-width: 100%; white-space: normal }
}

.fall { width: 100%; border-radius: 9px }
.glory { animation: fade-in 0.5s, turn 40s linear infinite }

@keyframes turn { to { rotate: 360deg } }
