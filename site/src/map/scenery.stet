// The parts of the map that never change.
import ../art/sights { PostOfficeDrawing, SightDrawing }
import ../rules/timetable { Line }
import ../rules/towns { Town }
import ./geography { coasts, course, spot }

const hills: List<(Int, Int)> = [
  (222, 200), (256, 184), (288, 208), (312, 244), (252, 388), (284, 368), (312, 396), (846, 104),
  (878, 126), (760, 460), (792, 446),
]

const trees: List<(Int, Int)> = [
  (168, 122), (186, 130), (246, 92), (264, 82), (346, 372), (330, 346), (216, 416), (232, 504),
  (252, 520), (270, 526), (694, 70), (676, 78), (716, 146), (800, 168), (690, 536), (672, 522),
  (862, 510), (882, 490), (158, 266), (340, 214),
]

const waves: List<(Int, Int)> = [
  (470, 196), (506, 214), (484, 384), (516, 404), (760, 336), (716, 222), (30, 84), (40, 506),
  (960, 310), (420, 572),
]

pub view Islands() {
  <rect class="sea" x="-1000" y="-1000" width="3000" height="2600"/>
  <path class="shallows far" d={coasts}/>
  <path class="shallows near" d={coasts}/>
  <path class="land" d={coasts}/>
  for (x, y) in waves key (x, y) {
    <path class="wave" d="M {x} {y} q 4 4 8 0 q 4 4 8 0 q 4 4 8 0"/>
  }
  for (x, y) in hills key (x, y) {
    <path class="hill" d="M {x - 18} {y} l 16 -21 l 7 9 l 3 -3 l 11 15 m -21 -21 l -1 9 l 4 5"/>
  }
  for (x, y) in trees key (x, y) {
    <path class="tree" d="M {x} {y} v -4 h -6 l 6 -14 l 6 14 h -6"/>
  }
  <text class="sea-name" x="470" y="176" transform="rotate(-7 470 176)">"The Meanwhile"</text>
  <text class="sea-name" x="752" y="368" transform="rotate(-12 752 368)">
    "Straits of Presently"
  </text>
  <g class="serpent" transform="translate(52 560)">
    <path d="M 0 0 q 2 -12 -6 -14 q 12 0 14 14 Z M 18 0 q 12 -28 24 0 h -7 q -5 -13 -10 0 Z M 52 0 q -2 -30 16 -28 l 10 6 l -10 3 q -8 2 -7 19 Z"/>
    <circle cx="67" cy="-24" r="1"/>
  </g>
  <g class="compass" transform="translate(958 44)">
    <circle r="17"/>
    <path d="M 0 -28 L 5 -5 L 28 0 L 5 5 L 0 28 L -5 5 L -28 0 L -5 -5 Z"/>
    <path class="shade" d="M 0 -28 L 5 -5 L -5 5 L 0 28 Z M 28 0 L 5 5 L -5 -5 L -28 0 Z"/>
  </g>
}

pub view Lines() {
  for line in Line.all {
    path = course(line, line.a).path()
    match line.vehicle {
      :ship => <path class="sea-lane" d={path}/>
      :train => {
        <path class="rails" d={path}/>
        <path class="sleepers" d={path}/>
      }
    }
  }
}

pub view Landmarks() {
  for town in Town.all {
    <g transform="translate({spot(town).shifted(-27.0, -9.0).text()})">
      if town.sight is some(sight) { <SightDrawing sight={sight}/> } else { <PostOfficeDrawing/> }
    </g>
  }
}
