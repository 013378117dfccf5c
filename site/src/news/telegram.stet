// A telegram, what it changes, and the cards that it may have sent astray.
import ../art/portraits { Medallion }
import ../rules/card { Card }
import ../rules/plans { Stay, Telegram, remaining }
import ../session/hand
import ../session/orders
import ../session/session
import ../wording { dates, outlook, place_name, telegraphese, whereabouts }

pub view TelegramForm(telegram: Telegram, earlier: [Stay], on.redirect) {
  live before = remaining(earlier, telegram.day)
  live after = remaining(telegram.stays, telegram.day)

  <article class="telegram">
    <header>
      <svg viewBox="-22 -22 44 44" aria-hidden="true"><Medallion traveler={telegram.sender}/></svg>
      <div>
        <h3>"Telegram"</h3>
        <p>"from {telegram.sender.name_in_full}"</p>
      </div>
    </header>
    <p class="tape"><span>{telegraphese(telegram.text)}</span></p>
    <div class="plans">
      <Plans class="before" title="Was" stays={@before} others={@after}/>
      <Plans class="after" title="Now" stays={@after} others={@before}/>
    </div>
  </article>
  for number, card in session.office.cards key number {
    if card.is_open() and card.postcard.to == telegram.sender {
      <AffectedCard number={number} card={card} on.redirect={on.redirect()}/>
    }
  }
}

view Plans(title: Str, stays: [Stay], others: [Stay], ...section) {
  <section ...>
    <h4>{title}</h4>
    for stay in stays key stay.from {
      <p class.changed={not others.has(stay)}>
        <strong>{place_name(stay.place)}</strong> " {dates(stay)}"
      </p>
    }
    if stays.is_empty() { <p>"no word"</p> }
  </section>
}

view AffectedCard(number: Int, card: Card, on.redirect) {
  live today = session.office.today
  live prospects = outlook(session.office, card)
  live port = card.journey.next_port(@today).title

  fn hold() {
    hand.pick_up(number)
    orders.give(:hold)
  }

  <div class="affected" data-affected={number}>
    <p>
      <span>"Card from {card.postcard.note.signed} · {whereabouts(card, @today)}"</span>
      <span class="outlook {@prospects.mood.name}">{@prospects.text}</span>
    </p>
    <button disabled={card.journey.slip(@today).is_empty()} on.click={hold()}>
      "Hold in {@port}"
    </button>
    <button
      on.click={
        hold()
        on.redirect()
      }
    >
      "Redirect from {@port}"
    </button>
  </div>
}
