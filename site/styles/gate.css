/* The gate and its garden. Lengths here are in cells, since a cell is one unit of the view box. */

[data-wood="ash"] { --wood: #cdbfa6 }
[data-wood="birch"] { --wood: #f3dc9b }
[data-wood="cherry"] { --wood: #c8573b }
[data-wood="elm"] { --wood: #a9a355 }
[data-wood="larch"] { --wood: #f0a27a }
[data-wood="oak"] { --wood: #dba047 }
[data-wood="plum"] { --wood: #9c5670 }
[data-wood="walnut"] { --wood: #84573a }

.textures { position: absolute; width: 0; height: 0 }
#grain path { fill: none; stroke: #3a1d05; stroke-opacity: 0.17; stroke-width: 0.018 }
#leaves path { fill: #000; fill-opacity: 0.11 }
#leaves .lit { fill: #d6f0a0; fill-opacity: 0.11 }
#sky .high { stop-color: light-dark(#a9d3e0, #141d36) }
#sky .low { stop-color: light-dark(#f7efd2, #4b4660) }

.stage { position: absolute; inset: 0; width: 100%; height: 100%; user-select: none }

.garden .sky { fill: url(#sky) }
.garden .hedge { fill: light-dark(#477548, #213c2b) }
.garden .leaves { fill: url(#leaves) }
.garden .lawn { fill: light-dark(#88a95c, #34502f) }
.garden .gravel { fill: light-dark(#ddcda6, #5d5848) }
.garden .post { fill: light-dark(#8e9686, #4a524b); stroke: #0003; stroke-width: 0.03 }

.backing { fill: #182d20 }
.square { fill: #fff; fill-opacity: 0.055 }
.flower ellipse { fill: #f6e7ee; fill-opacity: 0.85 }
.flower circle { fill: #f2c14e }

.shadow { fill: #000; fill-opacity: 0.35; translate: 0.02px 0.06px }
.grain { fill: url(#grain) }
.face { fill: var(--wood); stroke: color-mix(in srgb, var(--wood) 50%, #1c0f04); stroke-width: 0.03 }
.bevel { fill: none; stroke: #fff; stroke-opacity: 0.2; stroke-width: 0.035 }

.frame { --wood: light-dark(#e9efe6, #c2ccc4) }
.frame .grain { opacity: 0.4 }
.bolt { fill: #4c5551; stroke: #0004; stroke-width: 0.04 }
.opening { fill: none; stroke: #b8d8a8; stroke-opacity: 0.7; stroke-width: 0.06; stroke-linecap: round; stroke-linejoin: round }

.peg circle { fill: #fff6dc; stroke: #3a250f99; stroke-width: 0.03 }
.peg text { fill: #3a250f; font: 700 16px var(--font-sans); text-anchor: middle }

.carving { cursor: crosshair; touch-action: none; outline-offset: -3px }
.cursor { display: none; fill: #fff2; stroke: #fff; stroke-width: 0.05; pointer-events: none }
.cursor.is-down { fill: #fff5; stroke-width: 0.09 }
.carving:focus-visible .cursor { display: block }
@media (hover: hover) { .carving:hover .cursor:not(.is-astray) { display: block } }
.held-back { fill: none; stroke: #fff; stroke-width: 0.1; stroke-linecap: round; filter: drop-shadow(0 0 0.04px #900) }

.pin { pointer-events: none; filter: drop-shadow(0 0.02px 0.02px #0009) }
.pin path { stroke: #f4f6f8; stroke-width: 0.05; stroke-linecap: round }
.pin circle { fill: #d81b4a; stroke: #fff; stroke-width: 0.04 }

.changed rect { fill: none; stroke: #2563c9; stroke-width: 0.1; filter: drop-shadow(0 0 0.025px #fff) drop-shadow(0 0 0.025px #fff); pointer-events: none }

/* A piece glides to the next cell in the time that's left before its next step. */
.playing .plank { transition: transform 150ms linear, opacity 0.45s 0.15s }
.plank.is-out { opacity: 0; pointer-events: none }
.plank.is-active .bevel { stroke-opacity: 0.85 }
.plank.is-culprit { opacity: 1 }
.plank.is-culprit .face { stroke: #ff3b1d; stroke-width: 0.12 }
.plank.is-culprit .peg circle { fill: #d92d11 }
.plank.is-culprit .peg text { fill: #fff }

.handling { outline: none; touch-action: none }
/* step_time in src/hands_state.stet is this glide, and its fade_time has to outlast the fade. */
.handling .plank { cursor: grab; outline: none; transition: transform 60ms linear }
.handling .plank.is-out { transition: transform 60ms linear, opacity 0.35s 0.06s }
.handling .plank.is-active { cursor: grabbing }
.handling .plank:focus-visible .bevel { stroke-opacity: 1; stroke-width: 0.09 }

.hinted { fill: var(--wood); fill-opacity: 0.4; stroke: color-mix(in srgb, var(--wood) 55%, #fff); stroke-width: 0.08; stroke-dasharray: 0.18 0.12; pointer-events: none }

.air { z-index: 2; overflow: visible; pointer-events: none }
.carried { opacity: 0.85 }
.carried .plank { transform-box: fill-box; transform-origin: center; rotate: -5deg; transition: rotate 0.12s }
.carried.is-lined-up .plank { rotate: 0deg }
.carried .shadow { translate: 0.12px 0.22px }
.landing { fill: #c9ffb040; stroke: #d8ffc4; stroke-width: 0.07; stroke-dasharray: 0.18 0.12 }

/* A rebuilt gate swings open on its hinges. */
.hinge { fill: #39423e }
.miniature .hinge { display: none }
.swinging { transform-origin: -1.1px 0; transition: transform 0.4s }
.is-open .swinging { transform: scaleX(0.24) skewY(3deg); transition: transform 1.8s 0.9s ease-in-out }
.beyond { opacity: 0 }
.is-open .beyond { opacity: 1; transition: opacity 0.5s 0.6s }
.sun { fill: light-dark(#ffd66e, #f4efd8) }
.hill { fill: light-dark(#b5cc86, #3f5a44) }
.trunk { fill: #7a5538 }
.blossom { fill: light-dark(#f0b3c0, #a97a8e) }
.bloom-0 { fill: #fff8ee }
.bloom-1 { fill: #e8738c }
.bloom-2 { fill: #f6c945 }

.fix-mark { cursor: pointer }
/* A press with the Pin tool is meant to keep the cell, and not to change it. */
.is-pinning .fix-mark { pointer-events: none }
.fix-mark rect { fill: #2563c9; stroke: #fff; stroke-width: 0.06; animation: settle 0.5s ease-out }
.fix-mark text { fill: #fff; font: 700 16px var(--font-sans); text-anchor: middle }
@keyframes settle { from { scale: 2.2; opacity: 0 } }
