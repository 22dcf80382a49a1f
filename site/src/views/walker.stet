// The dog walker, drawn with her hand at the origin. The more dogs there are, the further she has
// to lean back.
import ../geometry/curve { coordinates }
import ../geometry/point { Point }
import ../rules/leash { leash_count }

const feet = Point { x: -76.0, y: 150.0 }

// Her body is drawn upright with her feet at the origin, and then tilted.
const shoulder_height = 166.0

pub view Walker(dogs: Int) {
  live lean = F64(dogs) / F64(leash_count) * 17.0
  live stance = feet + Point { x: @lean * 2.6 }
  live shoulder = @stance + Point.toward((-90.0 - @lean).to_radians()) * shoulder_height
  live arm =
    "M{coordinates(@shoulder)} Q{coordinates(@shoulder / 2.0 + Point { y: 26.0 - @lean })} -16 1"

  <g class="figure walker">
    <ellipse class="shade" cx={@stance.x - 6.0} cy={feet.y + 2.0} rx="50" ry="8"/>
    <g transform="translate({coordinates(@stance)})">
      <Leg path="M{coordinates(hip(@lean))} Q{-20.0 - @lean} -56 -24 -24" x={-24.0}/>
      <Leg path="M{coordinates(hip(@lean))} Q{14.0 - @lean} -60 14 -24" x={14.0}/>
      <g transform="rotate({-@lean})"><Torso is_straining={dogs >= 10}/></g>
    </g>
    <path class="limb-outline" d={@arm}/>
    <path class="sleeve" d={@arm}/>
  </g>
}

// Her hand is drawn by itself, since it goes in front of the leashes.
pub view Hand() {
  <g class="figure walker">
    <rect class="skin" x="-13" y="-12" width="24" height="25" rx="9"/>
    <path class="line" d="M3 -4 H10.5 M3 1.5 H11 M3 7 H10"/>
    <path class="skin" d="M-8 -9 Q-4 -18 6 -15 Q10 -12 5 -9 Q0 -8 -2 -6"/>
  </g>
}

fn hip(lean: F64) -> Point { Point.toward((-90.0 - lean).to_radians()) * 92.0 }

view Leg(path: Str, x: F64) {
  <path class="limb-outline" d={path}/>
  <path class="trousers" d={path}/>
  <path class="boot" transform="translate({x} 0)" d="M-10 -32 H10 V-13 Q23 -12 23 0 H-10 Z"/>
}

view Torso(is_straining: Bool) {
  <path class="scarf" d="M-8 -186 Q-34 -190 -52 -172 L-42 -163 Q-28 -178 -8 -177 Z"/>
  <path class="coat" d="M-15 -182 Q-27 -150 -33 -80 Q0 -70 31 -80 Q25 -150 15 -182 Z"/>
  <path class="line" d="M13 -168 Q17 -120 18 -77 M-16 -108 h15"/>
  <circle class="hair" cx="-21" cy="-203" r="12"/>
  <circle class="skin" cx="2" cy="-206" r="22"/>
  <path class="hair" d="M-19 -214 Q-24 -196 -13 -190 Q-6 -200 -4 -214 Z"/>
  <circle class="blush" cx="6" cy="-199" r="4"/>
  <path class="eyes" d="M13 -207 h0"/>
  if is_straining {
    <ellipse class="nose" cx="15" cy="-195" rx="2" ry="2.6"/>
  } else {
    <path class="line" d="M11 -196 q4 3 8 -1"/>
  }
  <rect class="scarf" x="-17" y="-188" width="35" height="12" rx="6"/>
  <circle class="bobble" cx="-3" cy="-241" r="7"/>
  <path class="hat" d="M-20 -218 Q-18 -238 1 -237 Q20 -236 22 -218 Z"/>
  <rect class="hat" x="-23" y="-222" width="48" height="10" rx="5"/>
}
