// The back of a card, covered in the postmarks of its chase.
import math { pi }
import ../art/portraits { StampDrawing }
import ../art/postmarks { Postmark, Side, corners_of }
import ../rules/calendar { Day, date }
import ../rules/card { Card }
import ../rules/journey { Stop }

const width = 600.0
const height = 380.0
const margin = 4.0

// Where each postmark is aimed, and how crooked it is. The first cancels the stamp, and the message
// is spared for as long as there's room elsewhere.
const landings: List<(Int, Int, Int)> = [
  (472, 84, -12), (276, 306, 9), (160, 68, -14), (504, 304, -16), (104, 310, -8), (306, 70, 14),
  (392, 316, 20), (62, 66, 11), (296, 196, -24), (548, 196, 28), (150, 262, 32), (408, 120, -30),
  (448, 268, 6), (280, 110, 22), (48, 220, -20), (300, 290, -10), (140, 120, 15), (430, 190, -5),
]

data Strike { x: F64, y: F64, degrees: F64, waves: Side }

// A postmark that would run over the card's edge lands just far enough in to fit.
fn strike_for(number: Int, stop: Stop, size: F64) -> Strike {
  (x, y, turn) = landings[number % landings.size]
  nudge = (stop.day * 7 + Int(stop.town) * 5) % 17 - 8
  degrees = F64(turn + nudge)
  waves: Side = if F64(x) < width / 4.0 { :right } else { :left }

  (sine, cosine) = ((degrees * pi / 180.0).sin(), (degrees * pi / 180.0).cos())
  corners = corners_of(stop.town, waves)
  Strike {
    x: fitted(F64(x + nudge), corners.map(it => (it.0 * cosine - it.1 * sine) * size), width),
    y: fitted(F64(y), corners.map(it => (it.0 * sine + it.1 * cosine) * size), height),
    degrees,
    waves,
  }
}

fn fitted(aim: F64, offsets: [F64], length: F64) -> F64 {
  var center = aim
  for offset in offsets {
    center = max(margin - offset, min(center, length - margin - offset))
  }

  center
}

pub view StampedCard(card: Card, today: Day, month: Str) {
  live note = card.postcard.note
  live stops = card.journey.postmarks(today)
  live size = if @stops.size <= 5 { 1.18 } else { 1.0 }

  <div class="stamped">
    <div class="message">
      <p>{@note.message}</p>
      <p class="signed">"— {@note.signed}"</p>
    </div>
    <div class="address">
      <strong>{card.postcard.to.name_in_full}</strong>
      <p>
        for i, stop in @stops key i {
          if i + 1 < @stops.size {
            <del>{stop.town.title}</del>
          } else {
            <span>{stop.town.title}</span>
          }
          " "
        }
      </p>
    </div>
    <svg
      viewBox="0 0 {width} {height}"
      role="img"
      aria-label="Postmarked {@stops.map(it => "{it.town.title} {date(it.day)}").join(", ")}"
    >
      <g transform="translate(492 16) rotate(3) scale(1.6)">
        <StampDrawing traveler={card.postcard.to}/>
      </g>
      for i, stop in @stops key i {
        strike = strike_for(i, stop, @size)
        <g transform="translate({strike.x} {strike.y}) rotate({strike.degrees}) scale({@size})">
          <g class="strike" style.animation-delay="{250 + i * 280}ms">
            <g filter="url(#worn-ink)">
              <Postmark stop={stop} month={month} waves={strike.waves}/>
            </g>
          </g>
        </g>
      }
    </svg>
  </div>
}

// The filter that makes a postmark blotchy. The page draws this once.
pub view WornInk() {
  <svg class="filters" aria-hidden="true">
    <filter id="worn-ink">
      <feTurbulence type="fractalNoise" baseFrequency="0.22" numOctaves="3" result="noise"/>
      <feDisplacementMap in="SourceGraphic" in2="noise" scale="2" result="rough"/>
      <feColorMatrix in="noise" values="0 0 0 0 0  0 0 0 0 0  0 0 0 0 0  3.4 0 0 0 -0.8"/>
      <feComposite in="rough" operator="in"/>
    </filter>
  </svg>
}
