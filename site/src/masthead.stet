// The top of the page: the date, the score, and the buttons that open the other screens.
import icons { Icon }
import ./rules/calendar { weekday }
import ./screens/help { Help }
import ./screens/season_list { SeasonList }
import ./screens/services { TimetableScreen }
import ./seasons/seasons { month_of }
import ./session/session

type Screen = timetable | seasons | help

pub view Masthead() {
  var screen: Screen? = none
  live today = session.office.today
  live days_left = session.office.last_day - @today

  <header class="masthead">
    <h1>"Please Forward"</h1>
    <p class="today" role="status">
      <strong>"{weekday(@today).title} {@today} {month_of(session.season_number)}"</strong>
      <span>
        "{session.game.delivered_count()} of {session.game.card_count()} delivered"
        " · {@days_left.with_noun("night", "nights")} left"
      </span>
    </p>
    <div class="standing">
      <p class="score">"★ {session.office.stars()}"</p>
      if session.office.is_rush { <p class="rush">"Rush"</p> }
    </div>
    <nav aria-label="Screens">
      <button class="ghost" on.click={@screen = :timetable}>
        <Icon name={icons.ship}/>"Timetable"
      </button>
      <button class="ghost" on.click={@screen = :seasons}>
        <Icon name={icons.calendar_days}/>"Seasons"
      </button>
      <button class="ghost" on.click={@screen = :help}>
        <Icon name={icons.book_open}/>"How to play"
      </button>
    </nav>
  </header>
  match @screen {
    some(:seasons) => <SeasonList on.close={@screen = none}/>
    some(:timetable) => <TimetableScreen on.close={@screen = none}/>
    some(:help) => <Help on.close={@screen = none}/>
    none => {}
  }
}
