@import "stet/look";
@import "./styles/drawing.css";
@import "./styles/layout.css";
@import "./styles/panel.css";
@import "./styles/timeline.css";
@import "./styles/ending.css";
@import "./styles/dialogs.css";
@import "./styles/theatre.css";
@import "./styles/narrow.css";

@palette { color: #b4452f; gray: warm }

:root {
  --ink: #3b2a2a;
  --soft-ink: #6f5a52;
  --paper: #fffaf0;
  --tablecloth: #f7ecd6;
  --crust: #e6d5b8;
  --butter: #ffd24d;
  --pale-butter: #fff0bf;
  --jam: #b3362a;
  --leaf: #35704a;
  --font-heading: "Iowan Old Style", "Palatino Linotype", Palatino, Georgia, serif;
  --radius: 9px;
}

body, main { background: var(--tablecloth); color: var(--ink) }
h1, h2, h3, p { margin: 0 }
h1, h2, h3 { font-family: var(--font-heading); font-weight: 700 }
