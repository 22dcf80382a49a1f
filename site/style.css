@import "stet/look";
@import "./picture.css";

@palette { color: #c8452f; gray: warm }

:root {
  --font-heading: "Iowan Old Style", "Palatino Linotype", Palatino, Georgia, serif;
  --radius: 12px;
}

/* The leashes' colors, for what's outside the picture. They're the same as in picture.css. */
.leash-red { --leash: #e8443a }
.leash-blue { --leash: #3570e0 }
.leash-yellow { --leash: #ffcf33 }
.leash-green { --leash: #2a9d55 }
.leash-pink { --leash: #ff9cc6 }
.leash-violet { --leash: #9560de }
.leash-orange { --leash: #ff8c2b }
.leash-teal { --leash: #1fc2b4 }
.leash-white { --leash: #fffdf6 }
.leash-lime { --leash: #b9e041 }
.leash-wine { --leash: #a8245f }
.leash-sky { --leash: #96d4ff }

main {
  display: grid;
  grid-template: auto minmax(0, 1fr) auto / minmax(0, 1fr);
  height: 100dvh;
  background: #fffaf0;
  color: #33241c;
}

main > header {
  display: grid;
  grid-template-columns: 1fr auto;
  align-items: center;
  gap: 0.5rem;
  padding: 0.55rem 1.25rem;
}

h1 { margin: 0; font-size: 1.55rem; font-style: italic; white-space: nowrap }
h1, .offers { grid-area: 1 / 1 }
header:has(.offers > *) h1 { opacity: 0; pointer-events: none }

/* The buttons fit whatever room the title has. They ask for none, so the picture never moves. */
.offers { container-type: size; place-self: stretch; display: flex; gap: 0.4rem }
.offers button { flex: 0 1 auto; min-height: 0; font-size: 0.875rem; line-height: 1.1; white-space: normal }

@container (max-width: 18.5rem) {
  .offers button { min-width: 2.75rem; padding: 0 0.4rem; font-size: 0.8rem }
  .offers svg { display: none }
}

.toolbar { display: flex; align-items: center; gap: 0.3rem }
.toolbar .icon .label { display: none }

main > footer { display: grid; justify-items: center; gap: 0.45rem; padding: 0.55rem 1rem 0.6rem }

/* The height is fixed, so that a longer sentence doesn't move the picture under the pen. */
footer [role="status"] {
  display: grid;
  place-content: center;
  height: 1lh;
  margin: 0;
  line-height: 1.3;
  text-align: center;
  text-wrap: balance;
}

footer .refused { color: #b3261e; font-weight: 600 }

.park { position: relative }

/* The pointer is measured against this element, so its rules are shadows and not borders. */
.stage {
  position: absolute;
  width: 100%;
  height: 100%;
  box-shadow: 0 0 0 1px #e0d8bf;
  cursor: crosshair;
  touch-action: none;
  user-select: none;
  -webkit-user-select: none;
}

.stage > * { pointer-events: none }
.stage.over-dog, .stage.reshaping { cursor: grab }

.dog.led, .left-behind { opacity: 0.2 }

.ink {
  fill: none;
  stroke: var(--leash, #8b7c66);
  stroke-width: 24;
  stroke-linecap: round;
  stroke-linejoin: round;
  opacity: 0.6;
}

.ink.leash-white { stroke: #fff; opacity: 0.95 }
.ink.linking { stroke: #2f7f86 }
.ink.refused { stroke: #8b7c66; stroke-width: 12; stroke-dasharray: 0 22 }

.handle { fill: none; stroke: #33241c; stroke-width: 2; stroke-linecap: round; stroke-linejoin: round }
.handle circle { fill: #fffaf0; stroke-width: 2.5 }
.selection, .leaving .ring { fill: #fff6; stroke: #b3261e; stroke-width: 3.5; stroke-dasharray: 10 7; stroke-linejoin: round }
.leaving .badge { fill: #b3261e }
.leaving path { fill: #fff }

.tag rect { fill: #33241c }
.tag.refused rect { fill: #b3261e }
.tag text { fill: #fff; font-size: 17px; font-weight: 600; text-anchor: middle }

.invitation { fill: none; stroke: #c8452f; stroke-width: 5; stroke-linecap: round; stroke-linejoin: round }
.invitation .dots { stroke-dasharray: 0 15; stroke-width: 7 }
.invitation text { fill: #c8452f; stroke: none; font: italic 600 32px var(--font-heading) }
.invitation circle { animation: beckon 1.6s ease-out infinite }

@keyframes beckon {
  from { transform: scale(0.7) }
  to { transform: scale(1.7); opacity: 0 }
}

.roster { display: flex; gap: 0.3rem }
.roster > * { width: 3.1rem; height: 3.1rem; min-height: 0; padding: 0.15rem; border-radius: 50% }
.roster svg { width: 100%; height: 100% }
.roster button { background: color-mix(in srgb, var(--leash) 22%, #f3ecd9); transition: scale 0.15s }
.roster button:hover { scale: 1.1 }
.roster [aria-pressed="true"] { background: var(--leash); box-shadow: 0 0 0 2.5px #33241c }

/* A spare leash hangs coiled in its place. */
.roster .spare {
  background: radial-gradient(closest-side, #0000 30%, var(--leash) 33% 52%, #0000 55%), #f3ecd9;
  opacity: 0.75;
}

.gallery, .kennel { width: 52rem; background: #fffaf0; color: #33241c }
.gallery header, .kennel header { display: flex; align-items: center; justify-content: space-between }
.gallery h2, .kennel h2 { margin: 0; font-style: italic }

.gallery ol {
  display: grid;
  grid-template-columns: repeat(auto-fill, minmax(min(13rem, 40%), 1fr));
  gap: 0.75rem;
  padding: 0;
  list-style: none;
}

.gallery li { margin: 0 }
.gallery li button { display: grid; gap: 0.2rem; width: 100%; text-align: center }
.gallery li svg { width: 100%; height: auto; aspect-ratio: 3 / 2; border-radius: var(--radius); background: #eef0d8 }
.gallery li button:hover svg { background: #e2e8c0 }
.thread { fill: none; stroke-linejoin: round }

.kennel ul {
  display: grid;
  grid-template-columns: repeat(auto-fill, minmax(max(4.9rem, 15%), 1fr));
  gap: 0.4rem;
  padding: 0;
  list-style: none;
}

.kennel li { margin: 0 }

.kennel li button {
  display: grid;
  justify-items: center;
  gap: 0;
  width: 100%;
  padding: 0.4rem 0.2rem;
  border-radius: var(--radius);
  background: color-mix(in srgb, var(--leash) 22%, #f3ecd9);
  line-height: 1.25;
  white-space: nowrap;
}

.kennel li button:hover { background: color-mix(in srgb, var(--leash) 40%, #f3ecd9) }
.kennel li [aria-current="true"] { box-shadow: inset 0 0 0 2.5px #33241c }
.kennel li svg { width: auto; height: clamp(2rem, 100dvh / 4 - 7.6rem, 4.5rem) }
.kennel small { min-height: 1lh; color: #5c4a3e; font-size: 0.75rem }

/* A short piece of the leash lies beside the name of its color. */
.kennel .hue::before {
  content: "";
  display: inline-block;
  width: 1.3em;
  height: 0.65em;
  margin-right: 0.3em;
  border: 1px solid #33241c;
  border-radius: 1em;
  background: var(--leash);
}

.lawn { transition: fill 0.35s }
.grass { transition: opacity 0.35s }
.beads { animation: run 0.5s linear infinite }
.happy .tail { transform-origin: 15px 30px; animation: wag 0.16s ease-in-out infinite alternate }
.head { transition: transform 0.25s }

.unrolling .patch, .unrolling .ground-shadow path { animation: appear 0.2s backwards }
.arrival { animation: pop 0.4s cubic-bezier(0.3, 1.8, 0.5, 1) backwards }
:not(.unrolling) > .scene .arrival { animation-delay: 0s !important }

.drying { fill: none; stroke: #fff; stroke-linecap: round; stroke-linejoin: round; opacity: 0; animation: melt 0.6s ease-out }
.drying.refused { stroke: #b3261e; animation-duration: 1.2s }

@keyframes appear { from { opacity: 0 } }
@keyframes pop { from { scale: 0.5; opacity: 0 } }
@keyframes melt { from { opacity: 0.7; stroke-width: 24 } }
@keyframes run { to { stroke-dashoffset: -13 } }
@keyframes wag { from { rotate: -14deg } to { rotate: 16deg } }

@media (max-width: 1150px) {
  .toolbar .ghost .label { display: none }
}

@media (max-width: 900px) {
  footer [role="status"] { height: 2lh }
}

/* A touch screen's buttons are wider, and need the room. */
@media (max-width: 760px) {
  h1 { font-size: 1.2rem }
}

@media (max-width: 700px) {
  main > header { gap: 0.2rem; padding: 0.4rem 0.5rem }
  main > footer { padding: 0.4rem 0.5rem; font-size: 0.875rem }
  .handle > * { scale: 1.2 }
  .tag > * { scale: 1.5; translate: 0 -30px }
  .kennel { padding: 0.85rem }
  .toolbar { gap: 0 }
  .toolbar .ghost { width: min(2.4rem, (100vw - 7.8rem) / 8); min-width: 0; padding: 0 }
  footer [role="status"] { height: 3lh }
  .roster { gap: 2px }
  .roster > * { width: min(3.1rem, (100vw - 1rem) / 12 - 2px); height: auto; aspect-ratio: 1; padding: 0 }
}

@media (max-width: 700px) and (min-height: 481px) {
  main > header { grid-template: 2.5rem auto / minmax(0, 1fr); justify-items: center; padding-top: 0.2rem }
  .offers { justify-content: center }
}

@media (max-height: 480px) {
  main > header, main > footer { padding-block: 0.15rem }
  main > footer { grid-template-columns: 1fr auto; align-items: center; font-size: 0.8rem }
  footer [role="status"] { height: 3lh }
  .roster { gap: 2px }
  .roster > * { width: 1.9rem; height: 1.9rem; padding: 0 }
}

@media (prefers-reduced-motion: reduce) {
  .stage *, .roster * { animation: none !important; transition: none !important }
}
