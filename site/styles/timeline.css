.timeline {
  grid-column: 1 / -1;
  overflow-x: auto;
  border: 1.5px solid var(--ink);
  border-radius: 12px;
  background: var(--paper);
}

.lanes { min-width: 960px }
.lane { display: grid; grid-template-columns: var(--label-width, 410px) 1fr; min-height: 34px }
.lane + .lane { border-top: 1px solid var(--crust) }

.lane > :first-child {
  position: sticky;
  left: 0;
  z-index: 2;
  min-width: 0;
  display: flex;
  align-items: center;
  justify-content: space-between;
  padding: 0 6px 0 12px;
  border-right: 1px solid var(--crust);
  background: #fbf1dc;
  font-weight: 600;
}

.track {
  display: grid;
  grid-template-columns: repeat(30, minmax(0, 1fr));
  background: linear-gradient(to left, #f1e5cf 1px, transparent 0) 0 0 / calc(100% / 30);

  > * { grid-row: 1; display: flex }
}

.playhead { background: #ffd24d55 }

.ruler { min-height: 26px }

.ruler button {
  align-items: center;
  justify-content: center;
  min-height: 0;
  border-radius: 0;
  color: var(--soft-ink);
  font-size: 0.72rem;

  &.fifth { color: var(--ink); font-weight: 700 }
  &:hover:enabled { background: var(--pale-butter) }
  &[aria-current=time] { background: var(--butter); color: var(--ink); opacity: 1 }
}

.pins { align-items: center; justify-content: center }

.pin {
  flex: none;
  display: grid;
  place-items: center;
  width: 26px;
  height: 26px;
  min-height: 0;
  border: 1.5px solid var(--ink);
  border-radius: 50%;

  &:not(:only-child) { margin: 0 -6px; scale: 0.8; translate: 0 6px }
  &:not(:only-child):nth-child(odd) { translate: 0 -6px }
  &:hover { z-index: 1 }
  &.mystery { border: 1.5px dashed var(--jam); background: var(--paper); color: var(--jam); font-weight: 700 }
  .portrait { width: 100%; height: 100% }
}

.cell { flex: 1; display: grid; place-items: center; min-width: 0; margin: 3px 1px; border-radius: 6px; background: var(--butter) }
.cell.idle { background: #f3e8d2; color: var(--soft-ink) }

.advice { position: sticky; left: 0; padding: 9px 12px; border-top: 1px solid var(--crust); color: var(--soft-ink) }
.undo-offer p { display: flex; align-items: center; gap: 10px; overflow-wrap: anywhere }
.undo-offer button { flex: none }
.timeline .undo-offer { position: sticky; left: 0 }
.timeline .undo-offer p { padding: 7px 12px 9px; border-top: 1px solid var(--crust) }

.routine input { flex: none }
.routine .icon { flex: none; width: 24px; min-width: 0; height: 28px; min-height: 0; padding: 0 }
.routine .edit { flex: none; height: 28px; min-height: 0; padding: 0 5px }
.routine .do-now { flex: none; height: 24px; min-height: 0; margin: 0 4px 2px; padding: 0 7px; font-size: 0.8rem }
.unticked :is(.name, .block), .edit.locked { opacity: 0.4 }
.routine .name { flex: 1; margin-left: 7px; overflow: hidden; text-overflow: ellipsis; white-space: nowrap }
.routine time { flex: none; margin: 0 4px; color: var(--soft-ink); font-size: 0.85rem; font-weight: 400 }
.block { margin: 3px 0; overflow: hidden; border: 1.5px solid var(--ink); border-radius: 7px }
.block { z-index: 1; cursor: grab; touch-action: pan-y; user-select: none }
.block:active { cursor: grabbing }
.block .cell { margin: 0; border-radius: 0 }
.block .idle { background: var(--pale-butter) }
.block .done { background: #b5dcae }
.block .failed { background: var(--jam); color: #fff }
.approach { align-self: center; height: 14px; background: radial-gradient(circle, #a8937c 1.8px, transparent 2.2px) 0 50% / 9px 14px }

.remark { z-index: 1; align-self: center; justify-self: start; padding: 0 8px; background: var(--paper); color: var(--jam); font-size: 0.85rem; line-height: 1.2 }
.remark.calm { color: var(--soft-ink); font-style: italic }
.remark.before { justify-self: end }
.track > .remark.below { grid-area: 2 / 1 / 3 / -1 }
