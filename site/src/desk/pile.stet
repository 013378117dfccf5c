// The cards that are in the office's care.
import ../art/portraits { Stamp }
import ../news/album { DeliveredCards }
import ../rules/calendar { date }
import ../rules/card { Card }
import ../session/hand
import ../session/session
import ./carrying
import ../wording { outlook, whereabouts }

pub view Pile() {
  live has_open_cards = session.office.cards.any(card => card.is_open())
  live to_come = session.game.card_count() - session.office.cards.size

  task reveal_card_in_hand {
    restart on hand.number

    await next_draw()
    Window.scroll_into_view("in-hand")
  }

  <section class="pile" aria-label="Cards">
    if @has_open_cards {
      <h2>
        if session.game.is_over() { "Dead letters" } else { "Cards to forward" }
      </h2>
    }
    <ul on.touchmove={if carrying.is_carrying { event.prevent_default() }}>
      for number, card in session.office.cards key number {
        if card.is_open() { <li><OpenCard number={number} card={card}/></li> }
      }
    </ul>
    if @to_come > 0 {
      <p class="to-come">"{@to_come.with_noun("more card", "more cards")} still to come in"</p>
    }
    if session.game.delivered_count() > 0 {
      <h2 class="done">"Delivered"</h2>
      <div class="keepsakes"><DeliveredCards/></div>
    }
  </section>
}

view OpenCard(number: Int, card: Card) {
  live prospects = outlook(session.office, card)

  <button
    class="plain postcard"
    id={if hand.number == number { "in-hand" } else { none }}
    data-card={number}
    disabled={session.game.is_over()}
    aria-pressed={hand.number == number}
    class.lifted={carrying.is_carrying and hand.number == number}
    on.click={hand.pick_up(number)}
    on.pointerdown={carrying.press(number, event)}
  >
    <span class="address">
      <strong>{card.postcard.to.name_in_full}</strong>
      <span class="where">{whereabouts(card, session.office.today)}</span>
      <span class="due">"Due by {date(card.postcard.due)}"</span>
    </span>
    <Stamp traveler={card.postcard.to}/>
    <span class="outlook {@prospects.mood.name}">{@prospects.text}</span>
  </button>
}
