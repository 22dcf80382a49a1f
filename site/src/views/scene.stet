// Everything that's in the picture.
import ../geometry/curve { coordinates }
import ../picture/cord { whole_leash }
import ../picture/paint { distances_from_hand, painted_patches }
import ../picture/surface { Surface }
import ../rules/leash { Leash }
import ./braids { Braids, unrolled_at }
import ./counts { Counts }
import ./dog { Dog }
import ./walker { Hand, Walker }

// At dusk, everything but the lit leash and its dog is in the dark. The spans that are being
// pulled into another shape are faded.
pub view Scene(
  surface: Surface,
  lit: Leash?,
  is_dusk: Bool,
  shows_counts: Bool,
  being_led: Leash?,
  pulled: [Int],
) {
  live layout = surface.layout
  live patches = painted_patches(surface)
  live distances = distances_from_hand(@layout)
  live lit_path = lit.map(leash => whole_leash(@layout, leash))
  live at_hand = "translate({coordinates(@layout.doodle.sheet.hand)})"
  live dogs = @layout.dogs_back_to_front()

  <g class="scene" class.dusk={is_dusk}>
    <Filters/>
    <Lawn/>
    <g class="person" transform={@at_hand}><Walker dogs={@dogs.size}/></g>
    <Braids patches={@patches} lit={lit} pulled={pulled}/>
    if lit is some(leash) {
      <g class="shine leash-{leash.name}" key={leash}>
        <path class="glow" d={@lit_path}/>
        <path class="beads" d={@lit_path}/>
      </g>
    }
    <g class="hand" transform={@at_hand}><Hand/></g>
    for leash in @dogs {
      span = @layout.doodle.span_of(leash) else continue
      spine = @layout.spines[span]
      <g
        class="dog dog-{leash.name}"
        class.lit={lit == leash}
        class.led={being_led == leash or pulled.has(span)}
        transform="translate({coordinates(spine.end().at)})"
      >
        <g
          class="arrival"
          style.animation-delay="{unrolled_at(@distances[span] + spine.length())}ms"
        >
          <Dog leash={leash} is_happy={lit == leash}/>
        </g>
      </g>
    }
    if shows_counts { <Counts layout={@layout}/> }
  </g>
}

// CSS has shorthands for these, but an image viewer paints them differently.
view Filters() {
  <defs>
    // This covers the whole view. If it went by its path's size, a level leash would get no glow.
    <filter id="blur" filterUnits="userSpaceOnUse" x="-50%" y="-50%" width="150%" height="150%">
      <feGaussianBlur stdDeviation="6"/>
    </filter>
    <filter id="dim">
      <feColorMatrix type="saturate" values="0.6"/>
      <feColorMatrix values="0.45 0 0 0 0  0 0.45 0 0 0  0 0 0.45 0 0  0 0 0 1 0"/>
    </filter>
    <filter id="aura" x="-75%" y="-75%" width="250%" height="250%">
      <feGaussianBlur in="SourceAlpha" stdDeviation="14" result="blurred"/>
      <feFlood flood-color="#fff3c4" flood-opacity="0.533"/>
      <feComposite in2="blurred" operator="in"/>
      <feComposite in="SourceGraphic"/>
    </filter>
  </defs>
}

// The lawn is far larger than any window.
view Lawn() {
  <pattern id="grass" width="430" height="370" patternUnits="userSpaceOnUse">
    for (x, y) in [(40, 50), (250, 30), (150, 160), (370, 140), (60, 280), (290, 260), (200, 345)]
        key x {
      <path class="tuft" d="M{x} {y} l-4 -8 m7 8 v-11 m3 11 l5 -8"/>
    }
    for (x, y) in [(320, 70), (100, 215), (390, 325)] key x {
      <path class="petals" d="M{x} {y} m0 -4 h0 m3.8 2.8 h0 m-1.4 4.4 h0 m-4.8 0 h0 m-1.4 -4.4 h0"/>
      <circle class="pollen" cx={x} cy={y} r="2"/>
    }
  </pattern>
  <rect class="lawn" x="-20000" y="-20000" width="40000" height="40000"/>
  <rect class="grass" x="-20000" y="-20000" width="40000" height="40000" fill="url(#grass)"/>
}
