// The picture, and the pointer that draws on it.
import ../geometry/curve { coordinates }
import ../geometry/point { Point }
import ../picture/frame { Frame }
import ../state/commands
import ../state/pen
import ../state/reshaping
import ../state/spotlight
import ../state/studio
import ../state/unrolling
import ../words
import ./ink { DryingInk, Ink, Tag }
import ./marks { Handles, Selection }
import ./pulled { Pulled }
import ./scene { Scene }

const zoom_milliseconds = 350.0

live wanted_frame = Frame.around(studio.layout)
var frame = Frame.around(studio.layout)

// The view eases out when the doodle outgrows it.
task zoom {
  restart on @wanted_frame

  from = copy @frame
  start = await Window.next_frame()
  while @frame != @wanted_frame {
    share = (await Window.next_frame() - start) / zoom_milliseconds
    @frame = if share < 1.0 {
      from.mix(@wanted_frame, share * (2.0 - share))
    } else {
      @wanted_frame
    }
  }
}

fn point_of(event: PointerEvent) -> Point {
  @frame.point_under(Point { x: event.x, y: event.y }, Point { x: event.width, y: event.height })
}

pub view Stage() {
  <svg
    class="stage"
    class.over-dog={spotlight.hovered is not none}
    class.reshaping={reshaping.is_on}
    viewBox={@frame.view_box()}
    role="img"
    aria-label="The doodle"
    on.pointerdown={if event.button == 0 { pen.put_down(event.id, point_of(event)) }}
    on.pointermove={pen.move(event.id, point_of(event))}
    on.pointerup={pen.lift(event.id)}
    on.pointerleave={spotlight.hover(none)}
    on.pointercancel={pen.lose(event.id)}
    // Otherwise a tap at the picture's edge could go on to click a button that's just outside it.
    on.touchend={event.prevent_default()}
  >
    <g class.unrolling={unrolling.is_under_way} key={unrolling.edition}>
      <Scene
        surface={studio.surface}
        lit={spotlight.lit}
        is_dusk={spotlight.chosen is not none}
        shows_counts={commands.shows_counts}
        being_led={pen.dog_being_led}
        pulled={pen.spans_pulled}
      />
    </g>
    if spotlight.selected is some(span) {
      <Selection layout={studio.layout} span={span} leaving={spotlight.leaving}/>
    }
    if pen.drag is some(drag) {
      <Pulled drag={drag}/>
      <Handles layout={drag.shape}/>
      if drag.snag is some(snag) and pen.tip is some(tip) {
        <Tag at={tip} text={words.short_snag(snag)} is_refusal={true}/>
      }
    } else if reshaping.is_on {
      <Handles layout={studio.layout}/>
    }
    if pen.drying is some(trace) { <DryingInk trace={trace} key={trace.points.size}/> }
    if pen.outcome is some(outcome) {
      <Ink points={pen.points} outcome={outcome}/>
    } else if studio.doodle.is_blank() {
      <Invitation/>
    }
  </svg>
}

view Invitation() {
  <g class="invitation" transform="translate({coordinates(studio.doodle.sheet.hand)})">
    <circle r="30"/>
    <path class="dots" d="M46 8 C130 40 170 120 250 110 S330 60 380 70"/>
    <path d="M364 54 L384 71 L359 81"/>
    <text x="52" y="-26">"Start here, and draw!"</text>
  </g>
}
