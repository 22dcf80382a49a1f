/* The styles of everything inside the picture. A saved picture carries a copy of them, and an image
   viewer knows less CSS than a browser. So there are no variables here, and colors are ready mixed. */

/* Each leash has its color, an outline that's 22% of that on #2a1c14, and two colors for dusk. One
   is 20% of it on #333b50, and the other, for when it's lit, is 88% on white. */
g.leash-red { color: #e8443a }
.leash-red .outline { stroke: #54251c }
.dusk .leash-red .color { stroke: #573d4c }
.dusk .leash-red.lit .color { stroke: #eb5a52 }

g.leash-blue { color: #3570e0 }
.leash-blue .outline { stroke: #2c2e41 }
.dusk .leash-blue .color { stroke: #33466d }
.dusk .leash-blue.lit .color { stroke: #4d81e4 }

g.leash-yellow { color: #ffcf33 }
.leash-yellow .outline { stroke: #59431b }
.dusk .leash-yellow .color { stroke: #5c594a }
.dusk .leash-yellow.lit .color { stroke: #ffd54b }

g.leash-green { color: #2a9d55 }
.leash-green .outline { stroke: #2a3822 }
.dusk .leash-green .color { stroke: #314f51 }
.dusk .leash-green.lit .color { stroke: #44a969 }

g.leash-pink { color: #ff9cc6 }
.leash-pink .outline { stroke: #59383b }
.dusk .leash-pink .color { stroke: #5c4e68 }
.dusk .leash-pink.lit .color { stroke: #ffa8cd }

g.leash-violet { color: #9560de }
.leash-violet .outline { stroke: #422b40 }
.dusk .leash-violet .color { stroke: #47426c }
.dusk .leash-violet.lit .color { stroke: #a273e2 }

g.leash-orange { color: #ff8c2b }
.leash-orange .outline { stroke: #593519 }
.dusk .leash-orange .color { stroke: #5c4b49 }
.dusk .leash-orange.lit .color { stroke: #ff9a44 }

g.leash-teal { color: #1fc2b4 }
.leash-teal .outline { stroke: #284137 }
.dusk .leash-teal .color { stroke: #2f5664 }
.dusk .leash-teal.lit .color { stroke: #3ac9bd }

g.leash-white { color: #fffdf6 }
.leash-white .outline { stroke: #594e46 }
.dusk .leash-white .color { stroke: #5c6271 }
.dusk .leash-white.lit .color { stroke: #fffdf7 }

g.leash-lime { color: #b9e041 }
.leash-lime .outline { stroke: #49471e }
.dusk .leash-lime .color { stroke: #4e5c4d }
.dusk .leash-lime.lit .color { stroke: #c1e458 }

g.leash-wine { color: #a8245f }
.leash-wine .outline { stroke: #461e24 }
.dusk .leash-wine .color { stroke: #4a3653 }
.dusk .leash-wine.lit .color { stroke: #b23e72 }

g.leash-sky { color: #96d4ff }
.leash-sky .outline { stroke: #424448 }
.dusk .leash-sky .color { stroke: #475a73 }
.dusk .leash-sky.lit .color { stroke: #a3d9ff }

.lawn { fill: #eef0d8 }
.tuft { fill: none; stroke: #c6d19f; stroke-width: 2; stroke-linecap: round }
.petals { stroke: #fff; stroke-width: 4.6; stroke-linecap: round }
.pollen { fill: #f3cd62 }

.patch, .ground-shadow { fill: none; stroke-linejoin: round }
.ground-shadow { stroke: #4a3a1c; opacity: 0.13; transform: translate(3px, 7px); stroke-width: 11; stroke-linecap: round }
.halo { stroke: #33261a; stroke-opacity: 0.14; stroke-width: 15 }
.halo.wide { stroke-opacity: 0.06; stroke-width: 22 }
.overpass { stroke: #1c1008; stroke-width: 4.2 }
.outline { stroke-width: 10.2 }
.color { stroke: currentColor; stroke-width: 7.6 }
.cast { stroke: #1c1008; stroke-opacity: 0.2; stroke-width: 14 }
.sheen { stroke: #fff; stroke-opacity: 0.35; stroke-width: 2; stroke-linecap: round }

.figure { stroke: #33241c; stroke-width: 1.7; stroke-linejoin: round; stroke-linecap: round }
.figure .flat { stroke: none }
.figure .line { fill: none }
.figure .shade { fill: #4a3a1c; opacity: 0.14; stroke: none }
.figure .eyes { stroke-width: 5.8 }
.figure .glints { stroke: #fff; stroke-width: 1.9 }
.figure .nose { fill: #33241c }
.figure .mouth { stroke-width: 1.4 }
.figure .tongue { fill: #f77f8e; stroke-width: 1.3 }
.figure .inner-ear { fill: #f0b1a4; stroke: none }
.figure .spots { stroke: #3b3438; stroke-width: 4.6 }
.figure .bandana { fill: currentColor }
.happy .head { transform: rotate(-9deg) }

.walker .skin { fill: #c98c62 }
.walker .blush { fill: #e0695a; opacity: 0.5; stroke: none }
.walker .hair { fill: #45302a }
.walker .coat { fill: #f2b632 }
.walker .hat { fill: #2f7f86 }
.walker .bobble { fill: #fff8ea }
.walker .scarf, .walker .boot { fill: #d2503c }
.walker .limb-outline { fill: none; stroke-width: 20.4 }
.walker .sleeve { fill: none; stroke: #f2b632; stroke-width: 17 }
.walker .trousers { fill: none; stroke: #3c4c6e; stroke-width: 17 }

.shine { fill: none; stroke-linecap: round; stroke-linejoin: round }
.glow { stroke: currentColor; stroke-width: 14; opacity: 0.55; filter: url(#blur) }
.beads { stroke: #fff; stroke-width: 3.6; stroke-dasharray: 0 13 }
.leash-white .beads { stroke: #f0a500 }

filter { color-interpolation-filters: sRGB }
.dusk .lawn { fill: #232b3d }
.dusk .grass { opacity: 0.13 }
.dusk .strand:not(.lit) .outline { stroke: #171c29 }
.dusk .strand:not(.lit) .sheen { stroke-opacity: 0.06 }
.dusk .dog:not(.lit), .dusk .person { filter: url(#dim) }
.dusk .dog.lit { filter: url(#aura) }

.counts { text-anchor: middle }
.counts circle { fill: #33241c; stroke: #fffaf0; stroke-width: 2 }
.counts .count { fill: #fff; font: 700 16px system-ui, sans-serif }
.counts .plait {
  fill: #33241c;
  stroke: #fffaf0;
  stroke-width: 5;
  stroke-linejoin: round;
  paint-order: stroke;
  font: italic 600 18px Georgia, "Times New Roman", serif;
}
