import ../picture/paint { PaintedPatch }
import ../rules/leash { Leash }

pub view Braids(patches: [PaintedPatch], lit: Leash?, pulled: [Int]) {
  <g class="ground-shadow">
    for index, patch in patches key index {
      <path
        class="silhouette"
        d={patch.silhouette}
        class.left-behind={pulled.has(patch.span)}
        style.animation-delay="{unrolled_at(patch.distance_from_hand)}ms"
      />
    }
  </g>
  for index, patch in patches key index {
    <g
      class="patch"
      class.left-behind={pulled.has(patch.span)}
      style.animation-delay="{unrolled_at(patch.distance_from_hand)}ms"
    >
      for depth, strip in patch.shadow key depth {
        <path class="overpass" d={strip.path} stroke-opacity={strip.darkness}/>
      }
      <path class="halo wide" d={patch.silhouette}/>
      <path class="halo" d={patch.silhouette}/>
      for paths in patch.lower key paths.leash {
        <g class="strand leash-{paths.leash.name}" class.lit={lit == paths.leash}>
          <path class="outline" d={paths.outline}/>
          <path class="color" d={paths.color}/>
        </g>
      }
      for paths in patch.upper key paths.leash {
        <path class="cast" d={paths.outline}/>
      }
      for paths in patch.upper key paths.leash {
        <g class="strand leash-{paths.leash.name}" class.lit={lit == paths.leash}>
          <path class="outline" d={paths.outline}/>
          <path class="color" d={paths.color}/>
          <path class="sheen" d={paths.outline}/>
        </g>
      }
    </g>
  }
}

// When a new doodle has unrolled this far, in milliseconds.
pub fn unrolled_at(distance: F64) -> Int { min(distance * 0.9, 2400.0).to_int_clamped() }
