/* Size containment makes the panel as tall as the picture, however much it holds. */
.side-panel { contain: size; display: flex; flex-direction: column; background: var(--paper) }

.here { display: grid; gap: 8px; padding: 10px 14px 14px; outline: none }
.here header { display: flex; align-items: center; gap: 4px; min-height: 2rem }
.here h2 { margin-right: auto; font-size: 1.3rem }

.carried-things { display: flex; flex-wrap: wrap; gap: 6px; color: var(--soft-ink) }
.carried-things b { padding: 0 8px; border-radius: 1em; background: #e2efe0; color: var(--ink); font-weight: 500 }

.deeds { display: flex; flex-wrap: wrap; align-items: center; gap: 8px }
.deeds:empty { display: none }

p.deed {
  display: flex;
  align-items: center;
  gap: 8px;
  padding: 3px 10px;
  border: 1.5px dashed #bba98c;
  border-radius: var(--radius);
  color: var(--soft-ink);
  line-height: 1.25;

  small { display: block; font-style: italic }
}

.side-panel [role=tablist] { flex: none; flex-wrap: wrap; row-gap: 0; margin: 0; padding: 0 14px; background: #fbf1dc }
.side-panel [role=tabpanel] { margin: 0; padding: 0 }
#reading { flex: 1; overflow-y: auto }

.diary { margin: 0; padding: 0; list-style: none; font: 1rem/1.35 var(--font-heading) }

.diary li {
  display: grid;
  grid-template-columns: 2.4rem 1fr;
  gap: 7px 0;
  margin: 0;
  padding: 10px 14px;
  border-top: 1px solid var(--crust);
  animation: fade-in 0.4s;

  &:not(:first-child) { color: var(--soft-ink) }
  time { font: 700 0.8rem/1.7 var(--font-sans) }
  p { grid-column: 2; display: flex; gap: 8px }
  svg { flex: none; width: 1.7rem; margin-top: 3px }
  .portrait { height: 1.7rem; margin-top: 0 }
}

.heard { color: var(--soft-ink); font-style: italic }
.discovery { padding: 6px 8px 6px 2px; border-radius: 7px; background: var(--pale-butter); color: var(--ink); font: 0.875rem/1.35 var(--font-sans) }

.notebook section { padding: 12px 14px; border-bottom: 1px solid var(--crust) }
.notebook h3 { display: flex; align-items: baseline; justify-content: space-between; font-size: 1.15rem }
.notebook h3 small { color: var(--soft-ink); font: 0.8rem var(--font-sans) }
.notebook ul { margin: 0; padding: 0; list-style: none }
.notebook li { margin: 6px 0; padding: 6px 9px; border-radius: 7px; background: var(--pale-butter); line-height: 1.35 }
.notebook details { padding: 0; border: 0 }
.notebook summary { width: fit-content; padding: 4px 0; color: var(--jam) }
.notebook details p { font: italic 1rem/1.35 var(--font-heading) }

.autopilot { display: grid; gap: 2px; padding: 8px 12px 12px; border-radius: var(--radius); background: #e2efe0 }
.autopilot .row { margin-top: 4px }
.stop { padding: 10px 14px; background: var(--jam); color: #fff }
.stop .why { margin-top: 4px; font: italic 1.15rem/1.3 var(--font-heading) }
.stop button { margin-top: 8px; outline-color: #fff }
.autopilot, .stop, .last-free-minute { overflow-wrap: anywhere }
