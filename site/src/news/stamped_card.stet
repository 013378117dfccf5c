// The back of a card, covered in the postmarks of its chase.
import ../art/portraits { StampDrawing }
import ../art/postmarks { Postmark }
import ../rules/calendar { Day, date }
import ../rules/card { Card }

// Where each postmark lands, and how crooked it is. The first cancels the stamp, and the message is
// spared for as long as there's room elsewhere.
const landings: List<(Int, Int, Int)> = [
  (472, 84, -12), (276, 306, 9), (160, 68, -14), (504, 304, -16), (104, 310, -8), (306, 70, 14),
  (392, 316, 20), (62, 66, 11), (296, 196, -24), (548, 196, 28), (150, 262, 32), (408, 120, -30),
  (448, 268, 6), (280, 110, 22), (48, 220, -20), (300, 290, -10), (140, 120, 15), (430, 190, -5),
]

pub view StampedCard(card: Card, today: Day, month: Str) {
  live note = card.postcard.note
  live stops = card.journey.postmarks(today)
  live size = if @stops.size <= 5 { 1.18 } else { 1.0 }

  <div class="stamped">
    <div class="message">
      <p>{@note.message}</p>
      <p class="signed">"— {@note.signed}"</p>
    </div>
    <div class="address">
      <strong>{card.postcard.to.name_in_full}</strong>
      <p>
        for i, stop in @stops key i {
          if i + 1 < @stops.size {
            <del>{stop.town.title}</del>
          } else {
            <span>{stop.town.title}</span>
          }
          " "
        }
      </p>
    </div>
    <svg
      viewBox="0 0 600 380"
      role="img"
      aria-label="Postmarked {@stops.map(it => "{it.town.title} {date(it.day)}").join(", ")}"
    >
      <g transform="translate(492 16) rotate(3) scale(1.6)">
        <StampDrawing traveler={card.postcard.to}/>
      </g>
      for i, stop in @stops key i {
        (x, y, turn) = landings[i % landings.size]
        nudge = (stop.day * 7 + Int(stop.town) * 5) % 17 - 8
        <g transform="translate({x + nudge} {y}) rotate({turn + nudge}) scale({@size})">
          <g class="strike" style.animation-delay="{250 + i * 280}ms">
            <g filter="url(#worn-ink)"><Postmark stop={stop} month={month}/></g>
          </g>
        </g>
      }
    </svg>
  </div>
}

// The filter that makes a postmark blotchy. The page draws this once.
pub view WornInk() {
  <svg class="filters" aria-hidden="true">
    <filter id="worn-ink">
      <feTurbulence type="fractalNoise" baseFrequency="0.22" numOctaves="3" result="noise"/>
      <feDisplacementMap in="SourceGraphic" in2="noise" scale="2" result="rough"/>
      <feColorMatrix in="noise" values="0 0 0 0 0  0 0 0 0 0  0 0 0 0 0  3.4 0 0 0 -0.8"/>
      <feComposite in="rough" operator="in"/>
    </filter>
  </svg>
}
