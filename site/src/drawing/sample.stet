// The doodle that a new visitor sees. It's drawn with ordinary strokes, and leaves leashes to
// spare.
import ../doodle/doodle { Doodle }
import ../doodle/layout { Layout }
import ../doodle/sheet { Sheet }
import ../geometry/point { Point }
import ../geometry/trail
import ../picture/surface { Surface }
import ./stroke { draw }

const wide_strokes: List<List<(Int, Int)>> = [
  [
    (170, 330), (260, 385), (370, 385), (470, 320), (560, 230), (680, 200), (780, 270), (860, 360),
    (990, 370), (1200, 340),
  ],
  [(1040, 365), (1060, 470), (1100, 560), (1190, 600)],
  [(480, 310), (540, 420), (640, 490), (740, 460), (825, 325)],
  [(690, 205), (790, 170), (880, 130), (980, 140), (1090, 110)],
  [(850, 142), (900, 200), (950, 240)],
  [(1068, 495), (1030, 570), (930, 610)],
  [(610, 478), (600, 570), (520, 615), (420, 590)],
  [(530, 258), (510, 160), (440, 110), (360, 130)],
]

const tall_strokes: List<List<(Int, Int)>> = [
  [
    (165, 125), (260, 160), (320, 250), (260, 370), (200, 480), (240, 590), (320, 680), (330, 800),
    (320, 970),
  ],
  [(330, 805), (430, 815), (520, 850), (560, 940)],
  [(329, 790), (220, 810), (120, 850), (80, 940)],
  [(315, 260), (400, 340), (420, 430), (300, 490), (250, 600)],
  [(405, 360), (500, 380), (550, 300), (520, 170)],
  [(215, 440), (130, 470), (80, 520), (70, 590)],
  [(470, 828), (535, 760), (570, 660)],
  [(215, 540), (190, 640), (165, 720)],
]

pub fn sample(sheet: Sheet) -> Doodle {
  var doodle = Doodle.blank(sheet)
  for corners in if sheet == :wide { wide_strokes } else { tall_strokes } {
    points = trail.evened(corners.map(((x, y)) => Point { x: F64(x), y: F64(y) }))
    drawn = draw(Surface.of(Layout.of(doodle)), trail.softened(points, 40)) catch _ {
      panic("a stroke of the sample was refused")
    }

    doodle = drawn.doodle
  }

  doodle.as_untouched()
}

test "the sample has a loop, and leashes to spare" {
  doodle = sample(each(Sheet.wide, Sheet.tall))
  expect doodle.dogs().size == 9 and doodle.join_count() == 1
}
