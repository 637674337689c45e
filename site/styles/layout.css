/* The picture is as large as it can be while the timeline still shows under it. */
.game {
  display: grid;
  grid-template-columns: minmax(0, max(660px, (100dvh - 310px) * 1.6)) clamp(330px, 33vw, 440px);
  justify-content: center;
  align-content: start;
  gap: 12px;
  min-height: 100dvh;
  padding: 0 18px 18px;
}

.top {
  grid-column: 1 / -1;
  position: sticky;
  top: 0;
  z-index: 5;
  display: flex;
  flex-wrap: wrap;
  align-items: center;
  gap: 2px 8px;
  margin-bottom: -10px;
  padding: 8px 0;
  background: var(--tablecloth);
}

.logo { flex: none; width: 2.3rem; rotate: -10deg }
.top h1 { font-size: 1.7rem }
.top h1 em { color: var(--jam) }

.controls { display: flex; flex-wrap: wrap; align-items: center; gap: 8px; margin-left: auto }
.clock { display: flex; align-items: baseline; gap: 10px; margin-right: 8px; white-space: nowrap }
.clock small { color: var(--soft-ink); font-size: 0.85rem }
.clock strong { font: 700 2.1rem/1 var(--font-heading); font-variant-numeric: lining-nums tabular-nums }

button:not(.plain, .ghost, .link, .danger, [role=tab]) {
  border: 1.5px solid var(--ink);
  background: var(--paper);
  color: var(--ink);
  font-weight: 600;
  box-shadow: 0 2px 0 var(--ink);

  &.primary, &.play, &.deed { background: var(--butter) }
  &:hover:enabled { background: var(--pale-butter) }
  &:active:enabled { translate: 0 2px; box-shadow: none }
}

.play { min-width: 7.2rem }

.stage, .side-panel { border: 1.5px solid var(--ink); border-radius: 12px; overflow: hidden }
.stage { position: relative; align-self: start; container-type: inline-size }

/* The rooms that you're not in are a little dimmed. */
.stage .room {
  position: absolute;
  min-height: 0;
  padding: 0;
  border-radius: 0;
  background: #5a30201f;
  opacity: 1;
  transition: background 0.3s;

  &.roof, &[aria-current=location] { background: none }
  &:hover:enabled { background: none; box-shadow: inset 0 0 0 3px var(--butter) }

  span {
    position: absolute;
    top: 0;
    left: 0;
    padding: 1px 7px;
    border-radius: 0 0 7px;
    background: #3b2a2ac8;
    color: var(--paper);
    font-size: clamp(8px, 1.45cqw, 13px);
    line-height: 1.35;
    white-space: nowrap;
  }

  &.roof span { border-radius: 7px }
  &:is(.lobby, .first_landing, .top_landing) span { inset: 0 0 auto auto; border-radius: 0 0 0 7px }
  &[aria-current=location] span { background: var(--butter); color: var(--ink); font-weight: 700 }
  i { display: none; font-style: normal }
  &:is(:hover, :focus-visible) i { display: inline }
}

/* Toasts keep clear of the timeline, and scroll if the window can't hold them. */
.toasts { --toasts-inset: 64px auto auto 32px; max-height: calc(100dvh - 72px); overflow-y: auto; overflow-wrap: anywhere }
