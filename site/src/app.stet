// Please Forward: a game of routing postcards to people who won't keep still.
import ./desk/carrying { CarriedCard }
import ./desk/dispatch { Dispatch }
import ./desk/docket { Docket }
import ./desk/pile { Pile }
import ./desk/rack { Rack }
import ./map/map { IslandMap }
import ./news/news { NewsDialog }
import ./news/stamped_card { WornInk }
import ./rules/calendar { weekday }
import ./seasons/seasons { month_of }
import ./session

view Page() {
  <main class="office light" on.keydown.escape={carrying.put_back()}>
    <Masthead/>
    <Pile/>
    <IslandMap/>
    <Rack/>
    <Docket/>
    <Dispatch/>
    <CarriedCard/>
    <NewsDialog/>
    <WornInk/>
  </main>
}

view Masthead() {
  live today = session.office.today
  live days_left = session.office.last_day - @today

  <header class="masthead">
    <h1>"Please Forward"</h1>
    <p class="today" role="status">
      <strong>"{weekday(@today).title} {@today} {month_of(session.season_number)}"</strong>
      <span>
        "{session.game.delivered_count()} of {session.game.card_count()} delivered"
        " · {@days_left.with_noun("night", "nights")} left"
      </span>
    </p>
  </header>
}
