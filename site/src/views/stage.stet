// The picture, and the pointer that draws on it.
import ../geometry/curve { coordinates }
import ../geometry/point { Point }
import ../picture/frame { Frame }
import ../state/commands
import ../state/pen
import ../state/spotlight
import ../state/studio
import ./ink { Ink }
import ./scene { Scene }

live frame = Frame.around(studio.layout)

fn point_of(event: PointerEvent) -> Point {
  @frame.point_under(Point { x: event.x, y: event.y }, Point { x: event.width, y: event.height })
}

pub view Stage() {
  <svg
    class="stage"
    viewBox={@frame.view_box()}
    role="img"
    aria-label="The doodle"
    on.pointerdown={if event.button == 0 { pen.put_down(event.id, point_of(event)) }}
    on.pointermove={pen.move(event.id, point_of(event))}
    on.pointerup={pen.lift(event.id)}
    on.pointerleave={spotlight.hover(none)}
    on.pointercancel={pen.lose(event.id)}
  >
    <Scene
      layout={studio.layout}
      lit={spotlight.lit}
      is_dusk={spotlight.chosen is not none}
      shows_counts={commands.shows_counts}
    />
    if pen.outcome is some(outcome) {
      <Ink points={pen.points} outcome={outcome}/>
    } else if studio.doodle.is_blank() {
      <Invitation/>
    }
  </svg>
}

view Invitation() {
  <g class="invitation" transform="translate({coordinates(studio.doodle.sheet.hand)})">
    <circle r="30"/>
    <path class="dots" d="M46 8 C130 40 170 120 250 110 S330 60 380 70"/>
    <path d="M364 54 L384 71 L359 81"/>
    <text x="52" y="-26">"Start here, and draw!"</text>
  </g>
}
