// The thick line that follows the pen, with a preview of what it will become.
import ../geometry/curve { coordinates, polyline }
import ../geometry/point { Point }
import ../state/pen { Outcome, Trace }
import ../words
import ./dog { Dog }

pub view Ink(points: [Point], outcome: Outcome) {
  tip = points.last() else return
  path = polyline(points)

  match outcome {
    :refused(:too_short) => <path class="ink" d={path}/>
    :refused(refusal) => {
      <path class="ink refused" d={path}/>
      <Tag at={tip} text={words.short_reason(refusal)} is_refusal={true}/>
    }
    :accepted(drawn) => match drawn.change {
      :began => <path class="ink leash-red" d={path}/>
      :linked => {
        <path class="ink linking" d={path}/>
        <Tag at={tip} text="Join here"/>
      }
      :branched(leash) | :led(leash) => {
        <path class="ink leash-{leash.name}" d={path}/>
        <g
          class="coming-dog"
          transform="translate({coordinates(drawn.doodle.end_of(leash) else tip)})"
        >
          <Dog leash={leash} is_happy={true}/>
        </g>
      }
    }
  }
}

pub view DryingInk(trace: Trace) {
  <path class="drying" class.refused={trace.refusal is not none} d={polyline(trace.points)}/>
}

// A label that floats above a point, where a finger won't hide it.
pub view Tag(at: Point, text: Str, is_refusal: Bool = false) {
  // SVG can't fit a box to its text, so the text is fitted to a guess at its width.
  live width = F64(text.char_count()) * 8.6

  <g
    class="tag"
    class.refused={is_refusal}
    transform="translate({coordinates(at - Point { y: 58.0 })})"
  >
    <rect x={-@width / 2.0 - 14.0} y="-17" width={@width + 28.0} height="34" rx="17"/>
    <text y="6" textLength={@width} lengthAdjust="spacingAndGlyphs">{text}</text>
  </g>
}
