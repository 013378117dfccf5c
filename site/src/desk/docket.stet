// All about the card in hand: who it's for, how its route compares with their plans, and the orders
// that can be given for it.
import browser
import icons { Icon }
import page
import ../art/portraits { Medallion }
import ../news/album { NextSeasonButton }
import ../rules/calendar { date }
import ../rules/card { Card, Order }
import ../session/hand
import ../session/night_mail
import ../session/orders
import ../session/reading
import ../session/session
import ../wording { introduction, outlook, telegraphese }
import ./advice { Advice }
import ./diary { Diary }

pub view Docket() {
  <section class="docket" aria-label="The card in hand" tabindex="-1">
    if hand.card is some(card) {
      traveler = card.postcard.to
      prospects = outlook(session.office, card)
      <header>
        <svg viewBox="-22 -22 44 44" aria-hidden="true"><Medallion traveler={traveler}/></svg>
        <div>
          <h3>{traveler.name_in_full}</h3>
          <p>{introduction(session.office, traveler)}</p>
        </div>
      </header>
      if session.office.telegrams_from(traveler) is [_, .., latest] {
        <p class="wired">"{date(latest.day)}: {telegraphese(latest.text)}"</p>
      }
      <Diary office={session.office} card={card}/>
      <p class="outlook {prospects.mood.name}" role="status">{prospects.text}</p>
      <Orders card={card}/>
      <Advice card={card}/>
    } else if session.game.is_over() {
      <div class="idle">
        <p>"The season is over, and the travelers have gone home."</p>
        <button on.click={reading.show(:album)}>"Open the album"</button>
        <NextSeasonButton/>
      </div>
    } else {
      <div class="idle"><p>"The desk is clear. More cards will come in the morning post."</p></div>
    }
  </section>
}

view Orders(card: Card) {
  live today = session.office.today
  live can_change_slip = not night_mail.has_gone and not card.journey.slip(@today).is_empty()

  // On a phone or a tablet, an order can change the height of what's above these. The page scrolls
  // to make up for that, so that one more tap finds the same button.
  action keep_in_place() {
    skip if running

    if not Window.matches_media("(max-width: 1100px)") { return }
    before = page.rect("#orders") else return
    await next_draw()
    after = page.rect("#orders") else return
    window.scroll_by(0, after.y - before.y)
  }

  fn give(order: Order) {
    keep_in_place()
    orders.give(order)
  }

  // A button that's disabled drops the focus. The group takes it, where one more Enter does
  // nothing.
  fn put_off(event: PointerEvent) {
    if event.click_count > 1 { return }
    keep_in_place()
    orders.put_it_off()
    if not orders.can_put_off { Window.focus("orders") }
  }

  <div class="orders" id="orders" role="group" aria-label="Orders" tabindex="-1">
    <button disabled={not @can_change_slip} on.click={give(:hold)}>
      <Icon name={icons.hand}/>
      "Hold in {card.journey.next_port(@today).title}"
    </button>
    <button disabled={not @can_change_slip} on.click={give(:take_back)}>
      <Icon name={icons.undo_2}/>
      "Undo a bag"
    </button>
    <button class="put-off" disabled={not orders.can_put_off} on.click={put_off(event)}>
      <Icon name={icons.calendar_clock}/>
      "Put it off"
    </button>
  </div>
}
