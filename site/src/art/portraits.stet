// The travelers' faces, and the postage stamps that bear them.
import ../rules/travelers { Traveler }

pub table color_of(traveler: Traveler) -> Literal {
  :odile  => "#b0487a"
  :pim    => "#3f7f5b"
  :bruno  => "#3d6fae"
  :wren   => "#d07a26"
  :zoltan => "#6d54a3"
  :agnes  => "#21868a"
}

table skin_of(traveler: Traveler) -> Literal {
  :odile or :agnes => "#f5d2b6"
  :pim             => "#9a6645"
  :bruno           => "#eab091"
  :wren            => "#f1cfa2"
  :zoltan          => "#d2a074"
}

// A head and shoulders, in a box from -20 to 20 each way.
pub view Portrait(traveler: Traveler) {
  <g class="portrait">
    <path class="pale" d="M -13 20 Q -12 11 0 11 Q 12 11 13 20 Z"/>
    <ellipse cy="2" rx="8.5" ry="10" fill={skin_of(traveler)}/>
    <path class="eyes" d="M -3.4 1.5 v 0.3 M 3.4 1.5 v 0.3"/>
    match traveler {
      :odile => {
        <path class="pale" d="M 4 -10 Q 6 -20 16 -17 Q 14 -9 4 -10 Z"/>
        <path class="dark" d="M -9 6 Q -14 -10 0 -11 Q 14 -10 9 6 Q 8 -3 1 -5 Q -7 -3 -9 6 Z"/>
        <ellipse class="red" cy="7.5" rx="1.8" ry="2.2"/>
      }
      :pim => {
        <path
          class="straw"
          d="M -14 -2 L -9 -6 Q -9 -16 0 -16 Q 9 -16 9 -6 L 14 -2 Q 0 -6 -14 -2 Z"
        />
        <circle class="lens" cx="-3.6" cy="1.8" r="3"/>
        <circle class="lens" cx="3.6" cy="1.8" r="3"/>
        <path class="line" d="M -2.5 7.5 Q 0 9.5 2.5 7.5"/>
      }
      :bruno => {
        <path class="pale" d="M -9 2 Q -10 17 0 17 Q 10 17 9 2 Q 6 7 0 4.5 Q -6 7 -9 2 Z"/>
        <path class="pale" d="M -8 -6 L -12 -11 Q 0 -18 12 -11 L 8 -6 Z"/>
        <path class="dark" d="M -9 -7 H 9 V -4 Q 0 0 -9 -4 Z M -2 8.5 H 2"/>
      }
      :wren => {
        <path class="brown" d="M -10 9 Q -13 -12 0 -12 Q 13 -12 10 9 L 7.5 8 V -2 H -7.5 V 8 Z"/>
        <circle class="glass" cx="-4" cy="-6.5" r="3.4"/>
        <circle class="glass" cx="4" cy="-6.5" r="3.4"/>
        <path class="red" d="M -7 11 Q 0 14 7 11 L 17 8 L 15 13 L 7 15 Q 0 17 -7 15 Z"/>
        <path class="line" d="M -3 6.5 Q 0 9 3 6.5"/>
      }
      :zoltan => {
        <path class="dark" d="M -13 -4 Q 0 -1 13 -4 L 7 -6 L 8 -18 H -8 L -7 -6 Z"/>
        <path class="red" d="M -7.2 -8.5 H 7.2 L 7 -5.5 H -7 Z M -5 13 L 5 18 V 13 L -5 18 Z"/>
        <path class="dark" d="M 0 5.5 Q 5 9 8 4 Q 6 10 0 7 Q -6 10 -8 4 Q -5 9 0 5.5 Z"/>
      }
      :agnes => {
        <circle class="gray" cy="-12" r="5"/>
        <path class="gray" d="M -9 4 Q -13 -10 0 -10 Q 13 -10 9 4 Q 7 -4 0 -5.5 Q -7 -4 -9 4 Z"/>
        <circle class="red" cx="7" cy="-9" r="2.4"/>
        <path class="line" d="M -6 3 q 2.5 3 5 0 h 2 q 2.5 3 5 0 M -2 8.5 H 2"/>
      }
    }
  </g>
}

// A round portrait, 40 units across.
pub view Medallion(traveler: Traveler) {
  <circle r="21" fill={color_of(traveler)}/>
  <g transform="scale(0.92)"><Portrait traveler={traveler}/></g>
  <circle class="rim" r="20.5"/>
}

// A stamp, 56 units wide and 68 tall, from the origin.
pub view StampDrawing(traveler: Traveler) {
  <rect class="perforations" x="2" y="2" width="52" height="64"/>
  <rect x="6" y="6" width="44" height="56" fill={color_of(traveler)}/>
  <g transform="translate(28 29) scale(1.08)"><Portrait traveler={traveler}/></g>
  <text class="value" x="28" y="59.5">"PERHAPS 2d"</text>
}

pub view Stamp(traveler: Traveler) {
  <svg class="stamp" viewBox="0 0 56 68" aria-hidden="true">
    <StampDrawing traveler={traveler}/>
  </svg>
}
