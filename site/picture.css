/* The styles of everything inside the picture. */
.leash-red { --leash: #e8443a }
.leash-blue { --leash: #3570e0 }
.leash-yellow { --leash: #ffcf33 }
.leash-green { --leash: #2a9d55 }
.leash-pink { --leash: #ff9cc6 }
.leash-violet { --leash: #9560de }
.leash-orange { --leash: #ff8c2b }
.leash-teal { --leash: #1fc2b4 }
.leash-white { --leash: #fffdf6 }
.leash-lime { --leash: #b9e041 }
.leash-wine { --leash: #a8245f }
.leash-sky { --leash: #96d4ff }

.patch, .ground-shadow { fill: none; stroke-linejoin: round }
.ground-shadow { stroke: #4a3a1c; opacity: 0.13; transform: translate(3px, 7px); stroke-width: 11; stroke-linecap: round }
.halo { stroke: #33261a; stroke-opacity: 0.14; stroke-width: 15 }
.outline { stroke: color-mix(in srgb, var(--leash) 22%, #2a1c14); stroke-width: 10.2 }
.color { stroke: var(--leash); stroke-width: 7.6 }
.cast { stroke: #1c1008; stroke-opacity: 0.2; stroke-width: 14 }
.sheen { stroke: #fff; stroke-opacity: 0.35; stroke-width: 2; stroke-linecap: round }
