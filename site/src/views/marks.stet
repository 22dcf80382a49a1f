// What Reshape draws over the picture. It's outside the scene, so it isn't in a saved picture.
import ../doodle/handles { handles_of }
import ../doodle/layout { Layout }
import ../geometry/curve { coordinates, polyline }
import ../picture/picking { handle_radius }
import ../rules/leash { Leash }

// The stretch that's selected, and the dogs that cutting it would send home.
pub view Selection(layout: Layout, span: Int, leaving: [Leash]) {
  spine = layout.spines.get(span) else return
  reach = layout.half_width(span) + 5.0
  left = spine.poses.map(pose => pose.beside(-reach))
  right = spine.poses.map(pose => pose.beside(reach))

  <path class="selection" d="{polyline(left + right.reversed())}Z"/>
  for leash in leaving {
    collar = layout.place_of(leash) else continue
    <g class="leaving leaving-{leash.name}" transform="translate({coordinates(collar)})">
      <circle class="ring" cy="-6" r="54"/>
      <circle class="badge" cx="38" cy="-44" r="17"/>
      <path d="M28 -44 l10 -10 l10 10 h-3 v9 h-5 v-6 h-4 v6 h-5 v-9 Z"/>
    </g>
  }
}

pub view Handles(layout: Layout) {
  for index, handle in handles_of(layout.doodle) key index {
    <g class="handle" transform="translate({coordinates(handle.place(layout))})">
      <circle r={handle_radius}/>
      <path d="M-9 0 H9 M0 -9 V9 M-6 -3 l-3 3 l3 3 M6 -3 l3 3 l-3 3 M-3 -6 l3 -3 l3 3 M-3 6 l3 3 l3 -3"/>
    </g>
  }
}
