// A calendar that sets a traveler's plans beside the card's, so that a meeting shows as a row where
// the two agree.
import ../art/portraits { color_of }
import ../rules/calendar { Day, date }
import ../rules/card { Card }
import ../rules/office { Office }
import ../rules/plans { Stay, layovers, remaining }
import ../wording { dates, place_name }

pub view Diary(office: Office, card: Card) {
  live traveler = card.postcard.to
  live plans = remaining(office.plans_of(@traveler), office.today)
  live route = remaining(layovers(card.journey, office.last_day), office.today)
  live meeting = office.forecast_for(card).stop()
  live told_until = @plans.last()?.to else office.today - 1

  fn rows(from: Day, to: Day) -> (Int, Int) { (from - office.today + 2, to - office.today + 3) }

  <div class="diary" style.color={color_of(@traveler)}>
    for day in office.today..=office.last_day {
      <div class="day" class.meeting={@meeting?.day == day} style.grid-row-start={rows(day, day).0}>
        <span>{date(day)}</span>
        if day == card.postcard.due { <span class="due">"due"</span> }
      </div>
    }
    <section class="lane traveler" aria-label="{@traveler.short}'s plans">
      <h3>{@traveler.short}</h3>
      for stay in @plans key stay.from { <Bar stay={stay} rows={rows(stay.from, stay.to)}/> }
      for day in office.today..@told_until {
        if not @plans.any(stay => stay.covers(day)) { <AtSea row={rows(day, day).0}/> }
      }
      if @told_until < office.last_day {
        (top, bottom) = rows(@told_until + 1, office.last_day)
        <p class="untold" style.grid-row-start={top} style.grid-row-end={bottom}>"no word yet"</p>
      }
    </section>
    <section class="lane mail" aria-label="The card's route">
      <h3>"The card"</h3>
      for day in office.today..office.last_day {
        if card.journey.aboard(day) is not none { <AtSea row={rows(day, day).0}/> }
      }
      for stay in @route key stay.from { <Bar stay={stay} rows={rows(stay.from, stay.to)}/> }
    </section>
  </div>
}

// A screen reader hears each stay's dates, and has no need of this.
view AtSea(row: Int) {
  <span class="at-sea" aria-hidden="true" style.grid-row-start={row}>"at sea"</span>
}

view Bar(stay: Stay, rows: (Int, Int)) {
  <p
    class="bar"
    class.hint={stay.place is :somewhere_with(_)}
    style.grid-row-start={rows.0}
    style.grid-row-end={rows.1}
  >
    <span>{place_name(stay.place)}</span>
    <span class="sr-only">" ({dates(stay)})"</span>
  </p>
}
