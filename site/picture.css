/* The styles of everything inside the picture. A saved picture carries a copy of them. */
.leash-red { --leash: #e8443a }
.leash-blue { --leash: #3570e0 }
.leash-yellow { --leash: #ffcf33 }
.leash-green { --leash: #2a9d55 }
.leash-pink { --leash: #ff9cc6 }
.leash-violet { --leash: #9560de }
.leash-orange { --leash: #ff8c2b }
.leash-teal { --leash: #1fc2b4 }
.leash-white { --leash: #fffdf6 }
.leash-lime { --leash: #b9e041 }
.leash-wine { --leash: #a8245f }
.leash-sky { --leash: #96d4ff }

.lawn { fill: #eef0d8 }
.tuft { fill: none; stroke: #c6d19f; stroke-width: 2; stroke-linecap: round }
.petals { stroke: #fff; stroke-width: 4.6; stroke-linecap: round }
.pollen { fill: #f3cd62 }

.patch, .ground-shadow { fill: none; stroke-linejoin: round }
.ground-shadow { stroke: #4a3a1c; opacity: 0.13; transform: translate(3px, 7px); stroke-width: 11; stroke-linecap: round }
.halo { stroke: #33261a; stroke-opacity: 0.14; stroke-width: 15 }
.halo.wide { stroke-opacity: 0.06; stroke-width: 22 }
.overpass { stroke: #1c1008; stroke-width: 4.2 }
.outline { stroke: color-mix(in srgb, var(--leash) 22%, #2a1c14); stroke-width: 10.2 }
.color { stroke: var(--leash); stroke-width: 7.6 }
.cast { stroke: #1c1008; stroke-opacity: 0.2; stroke-width: 14 }
.sheen { stroke: #fff; stroke-opacity: 0.35; stroke-width: 2; stroke-linecap: round }

.figure { --ink: #33241c; stroke: var(--ink); stroke-width: 1.7; stroke-linejoin: round; stroke-linecap: round }
.figure .flat { stroke: none }
.figure .line { fill: none }
.figure .shade { fill: #4a3a1c; opacity: 0.14; stroke: none }
.figure .eyes { stroke-width: 5.8 }
.figure .glints { stroke: #fff; stroke-width: 1.9 }
.figure .nose { fill: var(--ink) }
.figure .mouth { stroke-width: 1.4 }
.figure .tongue { fill: #f77f8e; stroke-width: 1.3 }
.figure .inner-ear { fill: #f0b1a4; stroke: none }
.figure .spots { stroke: #3b3438; stroke-width: 4.6 }
.figure .bandana { fill: var(--leash) }

.walker .skin { fill: #c98c62 }
.walker .blush { fill: #e0695a; opacity: 0.5; stroke: none }
.walker .hair { fill: #45302a }
.walker .coat { fill: #f2b632 }
.walker .hat { fill: #2f7f86 }
.walker .bobble { fill: #fff8ea }
.walker .scarf, .walker .boot { fill: #d2503c }
.walker .limb-outline { fill: none; stroke-width: 20.4 }
.walker .sleeve { fill: none; stroke: #f2b632; stroke-width: 17 }
.walker .trousers { fill: none; stroke: #3c4c6e; stroke-width: 17 }

.shine { fill: none; stroke-linecap: round; stroke-linejoin: round }
.glow { stroke: var(--leash); stroke-width: 14; opacity: 0.55; filter: blur(6px) }
.beads { stroke: #fff; stroke-width: 3.6; stroke-dasharray: 0 13 }
.leash-white .beads { stroke: #f0a500 }

.dusk .lawn { fill: #232b3d }
.dusk .grass { opacity: 0.13 }
.dusk .strand:not(.lit) .color { stroke: color-mix(in srgb, var(--leash) 20%, #333b50) }
.dusk .strand:not(.lit) .outline { stroke: #171c29 }
.dusk .strand:not(.lit) .sheen { stroke-opacity: 0.06 }
.dusk .strand.lit .color { stroke: color-mix(in srgb, var(--leash) 88%, #fff) }
.dusk .dog:not(.lit), .dusk .person { filter: brightness(0.45) saturate(0.6) }
.dusk .dog.lit { filter: drop-shadow(0 0 14px #fff3c488) }

.counts { text-anchor: middle }
.counts circle { fill: #33241c; stroke: #fffaf0; stroke-width: 2 }
.counts .count { fill: #fff; font: 700 16px system-ui, sans-serif }
.counts .plait {
  fill: #33241c;
  stroke: #fffaf0;
  stroke-width: 5;
  stroke-linejoin: round;
  paint-order: stroke;
  font: italic 600 18px Georgia, serif;
}
