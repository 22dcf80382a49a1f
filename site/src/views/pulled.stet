// The shape that a drag in Reshape will give, drawn over the faded braids that it replaces.
import ../doodle/dragging { Drag }
import ../geometry/curve { coordinates }
import ../picture/slack { slack_strands }
import ./dog { Dog }
import ./walker { Hand }

pub view Pulled(drag: Drag) {
  live spans = drag.spans()

  <g class="pulled">
    for span in @spans {
      strands = slack_strands(drag.before, span, drag.shape.spines[span])
      for strand in strands key strand.leash {
        <g class="thread leash-{strand.leash.name}">
          <path class="outline" d={strand.path}/>
          <path class="color" d={strand.path}/>
        </g>
      }
    }
    if @spans.has(0) {
      <g transform="translate({coordinates(drag.shape.doodle.sheet.hand)})"><Hand/></g>
    }
    for leash in drag.shape.dogs_back_to_front() {
      span = drag.shape.doodle.span_of(leash) else continue
      if not @spans.has(span) { continue }
      <g class="coming-dog" transform="translate({coordinates(drag.shape.spines[span].end().at)})">
        <Dog leash={leash}/>
      </g>
    }
  </g>
}
