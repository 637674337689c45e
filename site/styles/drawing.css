/* Every picture is drawn with the same pen. */
svg.drawing {
  display: block;
  fill: none;
  stroke: #3b2a2a;
  stroke-width: 1.5;
  stroke-linecap: round;
  stroke-linejoin: round;
}

svg.drawing .sign { fill: #3b2a2a; stroke: none; font-weight: 700; text-anchor: middle }

.portrait { flex: none; width: 2rem; height: 2rem; border-radius: 50%; background: #f0e4cf }

.noise { animation: pop 0.25s 0.15s backwards }
.noise path { fill: #fffdf7 }
.noise.loud { scale: 1.15; rotate: -5deg }
.noise.loud path { fill: #c63d2f }
svg.drawing .noise.loud .sign { fill: #fff }

.marker { color: var(--ink); font-size: 20px }
.roof-door { transform-origin: 520px 0; transition: transform 0.08s }
.roof-door.open { transform: scaleX(-0.8) skewY(7deg); transition-duration: 0.6s }
.ladder { transition: rotate 0.3s }
.ladder.carried { rotate: 62deg }

.walking { animation: bob 0.12s infinite alternate }
.leg { transform-origin: 0 -20px }
.walking .leg { animation: swing 0.16s infinite alternate }
.walking .leg.other { animation-direction: alternate-reverse }
.tail { transform-origin: -19px -16px; animation: swing 0.7s infinite alternate ease-in-out }
.marker, .song, .peck { animation: bob 0.8s infinite alternate ease-in-out }
.flame { animation: flicker 0.4s infinite alternate }
.smoke { animation: fade-in 0.6s, drift 3s infinite alternate ease-in-out }
.clouds { animation: drift 12s infinite alternate ease-in-out }

@keyframes pop { from { scale: 0.3; opacity: 0 } }
@keyframes bob { to { translate: 0 -3px } }
@keyframes swing { from { rotate: -20deg } to { rotate: 20deg } }
@keyframes flicker { to { opacity: 0.7 } }
@keyframes fade-in { from { opacity: 0 } }
@keyframes drift { from { translate: -14px 0 } to { translate: 14px 0 } }

@media (prefers-reduced-motion: reduce) {
  * { animation: none !important; transition: none !important }
}
