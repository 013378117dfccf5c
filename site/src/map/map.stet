// The map of the islands, marked with the plans of the card in hand and of its traveler.
import extra/zoomable { Zoomable }
import ../art/portraits { color_of }
import ../browser_fixes { is_first_click }
import ../desk/carrying
import ../desk/coach { Coach }
import ../rules/card { Card }
import ../rules/clerk { Route }
import ../rules/plans { layovers, remaining }
import ../rules/towns { Town }
import ../session/booking
import ../session/departures
import ../session/hand
import ../session/night_mail
import ../session/orders
import ../session/session
import ./geography { course, spot }
import ./night { Night }
import ./scenery { Islands, Landmarks, Lines }
import ./tokens { Tokens }
import ./tracks { days_in, rides }

pub view IslandMap() {
  <section class="map">
    <Coach/>
    <Zoomable class="chart" label="Map of the Lesser Perhaps" fills most={3.0}>
      <svg
        id="islands"
        viewBox="20 0 970 600"
        role="img"
        aria-label="The islands and their mail services"
      >
        <Islands/>
        if hand.card is some(card) { <TravelerTrail card={card}/> }
        <Lines/>
        if hand.card is some(card) { <CardTrail card={card}/> }
        if orders.advice is some(route) and route.journey != hand.card?.journey {
          <AdvisedTrail route={route}/>
        }
        if carrying.aimed is some(bag) { <path class="aim" d={course(bag.line, bag.from).path()}/> }
        <Landmarks/>
        for town in Town.all { <TownMarker town={town}/> }
        if hand.card is some(card) { <Dates card={card}/> }
        if night_mail.is_dark {
          <Night day={session.office.today} progress={night_mail.elapsed}/>
        }
        <Tokens
          office={session.office}
          time={F64(session.office.today) + night_mail.elapsed}
          in_hand={hand.number}
        />
      </svg>
    </Zoomable>
  </section>
}

// Clicking a town is the same as clicking the bag that goes there, which the keyboard can reach.
view TownMarker(town: Town) {
  live bag = departures.bags.first_where(it => it.to == town)

  // A double click's first click may have closed a dialog over this town, or shifted the map. The
  // second would then book a bag that the player never aimed at.
  <g
    class="town"
    role="presentation"
    class.reachable={@bag is not none}
    data-town={town.name}
    transform="translate({spot(town).text()})"
    on.click={if @bag is some(bag) and is_first_click(event) { booking.choose(bag) }}
  >
    <circle class="target" cy="4" r="38"/>
    <circle class="halo" r="15"/>
    <circle class="dot" r="7"/>
    <text y="33">{town.title}</text>
  </g>
}

view TravelerTrail(card: Card) {
  for ride in rides(session.office.plans_of(card.postcard.to)) key ride.leaves {
    if ride.arrives > session.office.today {
      <path
        class="tour"
        data-to={ride.to.name}
        stroke={color_of(card.postcard.to)}
        d={ride.course.path()}
      />
    }
  }
}

view CardTrail(card: Card) {
  for ride in rides(layovers(card.journey, session.office.last_day)) key (ride.leaves, ride.to) {
    <path
      class="route"
      class.past={ride.arrives <= session.office.today}
      data-to={ride.to.name}
      pathLength="1"
      d={ride.course.path()}
    />
  }
}

view AdvisedTrail(route: Route) {
  for bag in route.journey.slip(session.office.today) key bag {
    <path class="advised" d={course(bag.line, bag.from).path()}/>
  }
}

// A town's tag has the traveler's days there, and its dot has the day when the card comes.
view Dates(card: Card) {
  live today = session.office.today
  live plans = remaining(session.office.plans_of(card.postcard.to), @today)
  live meeting = session.office.forecast_for(card).stop()

  for town in Town.all {
    days = days_in(town, @plans)
    width = 18 + days.char_count() * 10
    <g class="dates" data-dates={town.name} transform="translate({spot(town).text()})">
      if @meeting?.town == town { <circle class="meeting" r="16.5"/> }
      if card.journey.stops().first_where(it => it.town == town and it.day > @today) is some(stop) {
        <circle class="arrival" r="14"/>
        <text class="card-day" y="6">"{stop.day}"</text>
      }
      if not days.is_empty() {
        <rect
          x={-width / 2}
          y="39"
          width={width}
          height="25"
          rx="12.5"
          fill={color_of(card.postcard.to)}
        />
        <text class="traveler-days" y="58">{days}</text>
      }
    </g>
  }
}
