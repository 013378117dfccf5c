// The bags that the card in hand could go into next.
import ../art/sights { VehicleDrawing }
import ../browser_fixes { hand_focus_to_group, is_first_click }
import ../rules/calendar { date }
import ../rules/card { Card }
import ../rules/office { places_in_a_bag }
import ../rules/timetable { Bag }
import ../session/booking
import ../session/departures
import ../session/hand
import ../session/night_mail
import ../session/session
import ./carrying
import ../wording { evening }

pub view Rack() {
  <section class="rack" class.rush={session.office.is_rush} aria-label="Bags" tabindex="-1">
    if hand.card is some(card) {
      <h2>{heading(card)}</h2>
      <div class="hooks" class.gone={night_mail.is_dark}>
        for bag in departures.bags key (bag.from, bag.to) { <Hook card={card} bag={bag}/> }
        if departures.bags.is_empty() { <p>"No bag from there arrives before the season ends."</p> }
      </div>
    } else {
      <h2>"Bags"</h2>
      <div class="hooks"><p>"There's nothing to put in a bag just now."</p></div>
    }
  </section>
}

fn heading(card: Card) -> Text {
  end = card.journey.end()
  if end.day <= session.office.today { return "Bags leaving {end.town.title}" }
  "Onward bags from {end.town.title}, which the card reaches on {date(end.day)}"
}

// One line's place on the rack.
view Hook(card: Card, bag: Bag) {
  live earlier = session.office.earlier_bag(card, bag)
  live later = session.office.later_bag(card, bag)

  fn step(next: Bag, beyond: Bag?) {
    departures.step_to(next)
    if beyond is none { hand_focus_to_group("hook-{bag.to.name}") }
  }

  <div
    class="hook"
    id="hook-{bag.to.name}"
    role="group"
    aria-label="Line to {bag.to.title}"
    tabindex="-1"
  >
    <Sack bag={bag}/>
    <div class="steps">
      <button
        aria-label="Earlier bag to {bag.to.title}"
        disabled={@earlier is none}
        on.click={if @earlier is some(next) { step(next, session.office.earlier_bag(card, next)) }}
      >
        "Earlier"
      </button>
      <button
        aria-label="Later bag to {bag.to.title}"
        disabled={@later is none}
        on.click={if @later is some(next) { step(next, session.office.later_bag(card, next)) }}
      >
        "Later"
      </button>
    </div>
  </div>
}

view Sack(bag: Bag) {
  live leaves = evening(bag.leaves, session.office.today)
  live names = session.office.cards_in(bag).map(card => copy card.postcard.to.short)
  live is_full = session.office.is_full(bag)
  live room = if @is_full {
    "Full"
  } else {
    (places_in_a_bag - @names.size).with_noun("place", "places")
  }

  fn description() -> Text {
    service = "By {bag.line.vehicle.name}. Leaves {@leaves}, arrives {date(bag.arrives)}."
    if not session.office.is_rush { return service }
    cards = @names.map(name => "{name}'s card").join(" and ")
    "{service} {@room}{if cards.is_empty() { "" } else { ", with {cards}" }}."
  }

  // The next town's bags take the place of these. So a double click would book two, and this one
  // never hears the pointer leave.
  fn choose(event: PointerEvent) {
    if is_first_click(event) {
      carrying.hover(none)
      booking.choose(bag)
    }
  }

  <button
    class="plain sack"
    class.aimed={carrying.aimed == bag}
    data-bag={bag.to.name}
    aria-label="Bag to {bag.to.title}"
    aria-description={description()}
    on.click={choose(event)}
    on.pointerenter={if not event.touch { carrying.hover(bag) }}
    on.pointerleave={carrying.hover(none)}
  >
    <svg viewBox="0 0 140 136" aria-hidden="true">
      <path class="mouth" d="M 42 10 Q 70 -2 98 10 Q 70 20 42 10 Z"/>
      <path
        class="canvas {bag.line.vehicle.name}"
        d="M 42 10 Q 70 20 98 10 L 90 28 Q 132 44 133 104 Q 138 132 112 132 H 28 Q 2 132 7 104 Q 8 44 50 28 Z"
      />
      <path
        class="folds"
        d="M 56 32 Q 40 42 32 56 M 84 32 Q 100 42 108 56 M 60 16 L 62 26 M 80 16 L 78 26"
      />
      <path class="rope" d="M 49 27 Q 70 34 91 27 q 12 0 16 8"/>
      <g transform="translate(70 60) scale(0.92)"><VehicleDrawing vehicle={bag.line.vehicle}/></g>
    </svg>
    <span class="tag" aria-live="polite">
      <strong>{bag.to.title}</strong>
      <span class.tonight={bag.leaves == session.office.today}>"leaves {@leaves}"</span>
      <span>"arrives {date(bag.arrives)}"</span>
      if session.office.is_rush {
        <span class="room" class.full={@is_full}>{@room}</span>
        <span class="holders">
          if @names.is_empty() { "empty" } else { {@names.join(", ")} }
        </span>
      }
    </span>
  </button>
}
