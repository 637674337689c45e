/* Size containment makes the panel as tall as the picture, however much it holds. */
.side-panel { contain: size; display: flex; flex-direction: column; background: var(--paper) }

.here { display: grid; gap: 8px; padding: 10px 14px 14px; outline: none }
.here header { display: flex; align-items: center; gap: 4px; min-height: 2rem }
.here h2 { margin-right: auto; font-size: 1.3rem }

.carried-things { display: flex; flex-wrap: wrap; gap: 6px; color: var(--soft-ink) }
.carried-things b { padding: 0 8px; border-radius: 1em; background: #e2efe0; color: var(--ink); font-weight: 500 }

.deeds { display: flex; flex-wrap: wrap; gap: 8px }
.deeds:empty { display: none }

p.deed {
  display: flex;
  align-items: center;
  gap: 8px;
  padding: 3px 10px;
  border: 1.5px dashed #bba98c;
  border-radius: var(--radius);
  color: var(--soft-ink);
  line-height: 1.25;

  small { display: block; font-style: italic }
}
