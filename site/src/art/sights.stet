// Drawings of the sights and the vehicles. Each stands on the origin, and is about 40 units tall.
import ../rules/timetable { Vehicle }
import ../rules/towns { Sight }

pub view SightDrawing(sight: Sight) {
  <g class="drawing">
    match sight {
      :lighthouse => {
        <path class="glow" d="M 0 -36 L -22 -43 V -29 Z L 22 -43 V -29 Z"/>
        <path d="M -8 0 L -5 -31 H 5 L 8 0 Z"/>
        <path
          class="red"
          d="M -7.4 -7 L -6.7 -14 H 6.7 L 7.4 -7 Z M -6 -20 L -5.5 -26 H 5.5 L 6 -20 Z"
        />
        <path class="gold" d="M -4 -32 V -39 H 4 V -32 Z"/>
        <path class="red" d="M -6 -39 L 0 -45 L 6 -39 Z M -7 -31.5 H 7"/>
      }
      :observatory => {
        <path class="gold" d="M 2 -22 L 15 -36 L 20 -31 L 6 -18 Z"/>
        <path class="blue" d="M -14 -14 A 14 14 0 0 1 14 -14 Z"/>
        <path d="M -15 0 V -14 H 15 V 0 Z"/>
        <path
          class="dark"
          d="M -3 0 V -6 A 3 3 0 0 1 3 -6 V 0 Z M -10 -39 l 1 3 l 3 1 l -3 1 l -1 3 l -1 -3 l -3 -1 l 3 -1 Z"
        />
      }
      :volcano => {
        <path d="M -2 -29 q -7 -2 -3 -7 q 0 -7 7 -5 q 5 -5 9 0 q 7 1 3 7 q -5 5 -11 3 Z"/>
        <path class="brown" d="M -20 0 Q -9 -10 -6 -26 H 6 Q 9 -10 20 0 Z"/>
        <path class="red" d="M -6 -26 H 6 L 8.5 -16 L 4 -19 L 1 -11 L -3 -19 L -8.5 -16 Z"/>
      }
      :windmill => {
        <path class="brown" d="M -9 0 L -6 -24 L 0 -31 L 6 -24 L 9 0 Z"/>
        <path class="dark" d="M -2 0 V -6 H 2 V 0 Z"/>
        <g transform="translate(0 -25) rotate(35)">
          <path d="M 0 0 V -19 H 6 V -5 H 0 M 0 0 H 19 V 6 H 5 V 0 M 0 0 V 19 H -6 V 5 H 0 M 0 0 H -19 V -6 H -5 V 0"/>
        </g>
      }
      :fair => {
        <circle cy="-23" r="15"/>
        <path
          class="bare"
          d="M -9 0 L 0 -23 L 9 0 M -13 0 H 13 M 0 -38 V -8 M -13 -30.5 L 13 -15.5 M -13 -15.5 L 13 -30.5"
        />
        for turn in 0..6 {
          <circle
            class={if turn % 2 == 0 { "red" } else { "gold" }}
            cy="-15"
            r="3.6"
            transform="translate(0 -23) rotate({turn * 60})"
          />
        }
      }
      :castle => {
        <path class="red" d="M 0 -31 V -44 L 10 -41 L 0 -38"/>
        <path d="M -6 -14 V -32 h 3 v 3 h 6 v -3 h 3 V -14 Z"/>
        <path d="M -17 0 V -23 h 3 v 3 h 3 v -3 h 3 V -15 H 8 V -23 h 3 v 3 h 3 v -3 h 3 V 0 Z"/>
        <path class="dark" d="M -3.5 0 V -6 A 3.5 3.5 0 0 1 3.5 -6 V 0 Z"/>
      }
    }
  </g>
}

pub view PostOfficeDrawing() {
  <g class="drawing">
    <path d="M -17 0 V -20 H 17 V 0 Z"/>
    <path class="red" d="M -21 -20 L 0 -35 L 21 -20 Z"/>
    <path class="gold" d="M -8 -15 H 8 V -5 H -8 Z M -8 -15 L 0 -9 L 8 -15"/>
  </g>
}

// It faces right.
pub view VehicleDrawing(vehicle: Vehicle) {
  <g class="drawing">
    match vehicle {
      :ship => {
        <path class="red" d="M -6 -13 L -7 -24 H -1 L 0 -13 Z M 3 -13 L 2 -22 H 7 L 8 -13 Z"/>
        <path d="M -13 -8 V -15 H 12 V -8 Z"/>
        <path class="dark" d="M -20 -9 H 22 L 15 0 H -16 Z"/>
      }
      :train => {
        <path class="dark" d="M 9 -15 L 7 -24 H 15 L 13 -15 Z M 16 -8 L 22 -1 H 15 Z"/>
        <path class="green" d="M -18 -5 V -23 H -5 V -16 H 13 A 5 5 0 0 1 13 -5 Z M -20 -23 H -3"/>
        <path class="gold" d="M -15 -20 H -8 V -14 H -15 Z"/>
        <circle class="red" cx="-11" cy="-5" r="5"/>
        <circle class="red" cx="2" cy="-3.5" r="3.5"/>
        <circle class="red" cx="10" cy="-3.5" r="3.5"/>
      }
    }
  </g>
}
