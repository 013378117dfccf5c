// All about the card in hand: who it's for, how its route compares with their plans, and the orders
// that can be given for it.
import icons { Icon }
import ../art/portraits { Medallion }
import ../browser_fixes { hand_focus_to_group, is_first_click }
import ../news/album { NextSeasonButton }
import ../rules/calendar { date }
import ../rules/card { Card, Order }
import ../session/hand
import ../session/night_mail
import ../session/orders
import ../session/reading
import ../session/session
import ../wording { introduction, outlook, telegraphese }
import ./advice { Advice }
import ./diary { Diary }

pub view Docket() {
  <section class="docket" aria-label="The card in hand" tabindex="-1">
    if hand.card is some(card) {
      traveler = card.postcard.to
      prospects = outlook(session.office, card)
      <header>
        <svg viewBox="-22 -22 44 44" aria-hidden="true"><Medallion traveler={traveler}/></svg>
        <div>
          <h3>{traveler.name_in_full}</h3>
          <p>{introduction(session.office, traveler)}</p>
        </div>
      </header>
      if session.office.telegrams_from(traveler) is [_, .., latest] {
        <p class="wired">"{date(latest.day)}: {telegraphese(latest.text)}"</p>
      }
      <Diary office={session.office} card={card}/>
      <p class="outlook {prospects.mood.name}" role="status">{prospects.text}</p>
      <Orders card={card}/>
      <Advice card={card}/>
    } else if session.game.is_over() {
      <div class="idle">
        <p>"The season is over, and the travelers have gone home."</p>
        <button on.click={reading.show(:album)}>"Open the album"</button>
        <NextSeasonButton/>
      </div>
    } else {
      <div class="idle"><p>"The desk is clear. More cards will come in the morning post."</p></div>
    }
  </section>
}

const orders_id = "orders"

view Orders(card: Card) {
  live today = session.office.today
  live can_change_slip = not night_mail.has_gone and not card.journey.slip(@today).is_empty()

  fn give(order: Order) {
    browser_fixes.keep_under_finger(orders_id)
    orders.give(order)
  }

  // "Undo a bag" doesn't bring an earlier bag back, so a double click puts the card off only once.
  // On the other orders every click counts.
  fn put_off(event: PointerEvent) {
    if is_first_click(event) {
      browser_fixes.keep_under_finger(orders_id)
      orders.put_it_off()
      if not orders.can_put_off { hand_focus_to_group(orders_id) }
    }
  }

  <div class="orders" id={orders_id} role="group" aria-label="Orders" tabindex="-1">
    <button disabled={not @can_change_slip} on.click={give(:hold)}>
      <Icon name={icons.hand}/>
      "Hold in {card.journey.next_port(@today).title}"
    </button>
    <button disabled={not @can_change_slip} on.click={give(:take_back)}>
      <Icon name={icons.undo_2}/>
      "Undo a bag"
    </button>
    <button class="put-off" disabled={not orders.can_put_off} on.click={put_off(event)}>
      <Icon name={icons.calendar_clock}/>
      "Put it off"
    </button>
  </div>
}
