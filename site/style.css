@import "stet/look";

@palette { color: #b4452f; gray: warm }

/* Every picture is drawn with the same pen. */
svg.drawing {
  display: block;
  fill: none;
  stroke: #3b2a2a;
  stroke-width: 1.5;
  stroke-linecap: round;
  stroke-linejoin: round;
}

svg.drawing .sign { fill: #3b2a2a; stroke: none; font-weight: 700; text-anchor: middle }
