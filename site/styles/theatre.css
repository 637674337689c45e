:root:has(.theatre) { --tablecloth: #24141c }

.game.theatre {
  grid-template-columns: minmax(0, max(660px, (100dvh - 120px) * 1.6)) minmax(300px, 360px);
  align-content: center;
  color: var(--paper);

  .top { position: static; background: none }
  label { margin: 0 6px; color: inherit }
  h1 em { color: var(--butter) }
  .stage { border: 4px solid #c99a3c; box-shadow: 0 0 80px #ffc93330 }
  .side-panel { border: 0; background: none }
}

.programme { margin: 0; padding: 0 0 0 10px; overflow-y: auto; font: italic 1.1rem/1.35 var(--font-heading); scrollbar-color: #6b4a55 transparent }

.programme li {
  display: grid;
  grid-template-columns: 2.8rem 1fr;
  margin: 0;
  padding: 6px 0;
  color: #d3bfae;
  animation: fade-in 0.7s;

  &.yours { color: var(--paper); font-style: normal }
  &:last-child { color: var(--butter) }
  time { font: 0.8rem/2 var(--font-sans) }
}

.curtains::before, .curtains::after {
  content: "";
  position: absolute;
  inset: 0 auto 0 0;
  width: 3.4%;
  background: repeating-linear-gradient(90deg, #6e1420, #b02a35 14px, #6e1420 30px);
  box-shadow: 0 0 18px #000a;
}

.curtains::after { inset: 0 0 0 auto }
.curtains.drawn::before, .curtains.drawn::after { animation: part 1.8s 0.4s ease-in-out backwards }

@keyframes part { from { width: 50% } }
