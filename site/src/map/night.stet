// The night, when the map goes dark and every service in the timetable makes its run.
import math { pi }
import ../art/sights { VehicleDrawing }
import ../rules/calendar { Day }
import ../rules/timetable { Bag, next_bags }
import ../rules/towns { Town }
import ./geography { course, spot }

// The bags that are on the move in the night after this day. Some left the evening before.
fn under_way(day: Day) -> List<Bag> {
  var bags = List<Bag>()
  for town in Town.all {
    for leaves in day - 1..=day {
      bags.extend(next_bags(town, leaves).filter(bag => bag.leaves == leaves and bag.arrives > day))
    }
  }

  bags
}

// `progress` goes from 0 at dusk to 1 at dawn.
pub view Night(day: Day, progress: F64) {
  live traffic = under_way(day)

  <g class="night" opacity={min(1.0, (progress * pi).sin() * 2.0)}>
    for bag in @traffic key bag {
      way = course(bag.line, bag.from)
      at = way.at((F64(day - bag.leaves) + progress) / F64(bag.line.nights))
      <g
        class="service"
        transform="translate({at.text()}) scale({if way.end.x < way.start.x { -0.8 } else { 0.8 }} 0.8)"
      >
        <VehicleDrawing vehicle={bag.line.vehicle}/>
      </g>
    }
    <rect x="-1000" y="-1000" width="3000" height="2600"/>
    for town in Town.all {
      <circle class="lamplight" cx={spot(town).x} cy={spot(town).y} r="19"/>
      <circle class="lamp" cx={spot(town).x} cy={spot(town).y} r="6"/>
    }
    <path
      class="lamp"
      d="M 0 -20 A 20 20 0 1 0 18 9 A 19 19 0 0 1 0 -20"
      transform="translate({400.0 + progress * 160.0} 60)"
    />
  </g>
}
