// Where things are on the map, in the units of its viewBox.
import random
import ../rules/timetable { Line }
import ../rules/towns { Town }

pub data Point { x: F64, y: F64 }

pub fn Point.text(self) -> Text { "{@x.to_fixed(1)} {@y.to_fixed(1)}" }

pub fn Point.shifted(self, x: F64, y: F64) -> Point { Point { x: @x + x, y: @y + y } }

pub fn Point.toward(self, other: Point, share: F64) -> Point {
  @shifted((other.x - @x) * share, (other.y - @y) * share)
}

// The point halfway to `other`, pushed sideways by a share of the distance.
pub fn Point.bowed(self, other: Point, bend: F64) -> Point {
  @toward(other, 0.5).shifted((other.y - @y) * bend, (@x - other.x) * bend)
}

pub fn point(x: Int, y: Int) -> Point { Point { x: F64(x), y: F64(y) } }

pub table spot(town: Town) -> Point {
  :amble    => point(108, 178)
  :brine    => point(342, 112)
  :cinder   => point(122, 422)
  :dimity   => point(342, 488)
  :eider    => point(598, 122)
  :farthing => point(408, 300)
  :gannet   => point(768, 104)
  :hush     => point(878, 226)
  :inkle    => point(606, 292)
  :jetsam   => point(618, 456)
  :kettle   => point(772, 512)
  :lull     => point(890, 392)
  :marram   => point(236, 290)
}

table bend(line: Line) -> F64 {
  :west_wind                          => -0.5
  :night_owl or :southern or :herring => -0.12
  :dawdler or :orchard or :whistler or :sleeper => -0.1
  :lullaby or :tern                   => 0.16
  :minnow                             => 0.3
  :patience                           => -0.14
  else                                => 0.08
}

// The curve that a line follows, as it's traveled from one of its ends.
pub data Course { start: Point, control: Point, end: Point }

pub fn course(line: Line, from: Town) -> Course {
  control = spot(line.a).bowed(spot(line.b), bend(line))
  Course { start: spot(from), control, end: spot(line.other_end(from)) }
}

pub fn Course.path(self) -> Text { "M {@start.text()} Q {@control.text()} {@end.text()}" }

pub fn Course.at(self, share: F64) -> Point {
  @start.toward(@control, share).toward(@control.toward(@end, share), share)
}

// Each island is a list of x and y by turns.
const outlines: List<List<Int>> = [
  [
    88, 170, 70, 125, 112, 96, 176, 98, 232, 56, 300, 44, 344, 66, 362, 112, 382, 160, 408, 200,
    396, 250, 430, 292, 418, 348, 410, 400, 384, 446, 362, 494, 340, 548, 276, 556, 216, 528, 166,
    496, 108, 474, 98, 424, 88, 372, 132, 338, 140, 292, 112, 250, 78, 216,
  ],
  [
    578, 132, 546, 118, 552, 76, 596, 48, 660, 52, 716, 28, 796, 36, 866, 54, 922, 104, 940, 172,
    902, 238, 862, 250, 820, 218, 784, 184, 724, 166, 668, 174, 616, 148,
  ],
  [
    598, 464, 566, 448, 580, 408, 636, 404, 690, 430, 750, 420, 800, 384, 850, 352, 890, 372, 940,
    412, 920, 488, 862, 536, 796, 572, 712, 566, 650, 540, 604, 500,
  ],
  [584, 294, 560, 266, 590, 236, 630, 244, 634, 288, 640, 322, 604, 334, 578, 320],
  [470, 548, 492, 536, 514, 550, 494, 566],
  [528, 566, 542, 560, 548, 574, 532, 578],
  [452, 40, 474, 30, 488, 46, 466, 58],
]

pub const coasts: Text = draw_coasts()

// Splitting each edge twice at a random bend turns an outline into a coast.
fn draw_coasts() -> Text {
  var rng = random.new(7), path = ""
  for outline in outlines {
    var points = outline.chunks(2).map(pair => point(pair[0], pair[1]))
    for _ in 0..2 { points = roughened(points, edit rng) }

    path.add(smooth_loop(points))
  }

  path
}

fn roughened(points: [Point], edit rng: random.Rng) -> List<Point> {
  var rough = List<Point>()
  for i, corner in points {
    rough.push(corner)
    rough.push(corner.bowed(points[(i + 1) % points.size], (rng.float() - 0.5) * 0.44))
  }

  rough
}

fn smooth_loop(points: [Point]) -> Text {
  var path = "M {points[points.size - 1].toward(points[0], 0.5).text()} "
  for i, corner in points {
    path.add("Q {corner.text()} {corner.toward(points[(i + 1) % points.size], 0.5).text()} ")
  }

  path + "Z "
}
