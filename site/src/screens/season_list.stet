// Choosing a season. Each keeps its own game, so only starting again loses anything.
import widgets/dialog { Dialog }
import ../seasons/seasons { SeasonNumber, card_count_of, title_of }
import ../rules/card { stars_a_card }
import ../session

pub view SeasonList(on.close) {
  action start_again() {
    skip if running

    // Another tab may open a different season while the question is up.
    number = session.season_number
    if await agrees_to_start_again(number) {
      session.start_again(number)
      await on.close()
    }
  }

  <Dialog class="baize" aria-label="Seasons" on.close={on.close()}>
    <h2>"Seasons"</h2>
    <div class="seasons">
      for number in session.progress.seasons_on_offer() {
        <button
          aria-label={title_of(number)}
          aria-description={standing(number)}
          aria-pressed={number == session.season_number}
          on.click={
            session.open_season(number)
            on.close()
          }
        >
          <strong>{title_of(number)}</strong>
          <span>{standing(number)}</span>
        </button>
      }
    </div>
    <footer>
      <button on.click={start_again()}>"Start this season again"</button>
      <button class="primary" on.click={on.close()}>"Back to the desk"</button>
    </footer>
  </Dialog>
}

pub fn agrees_to_start_again(number: SeasonNumber) -> Bool {
  // The yes was to a question that names this season.
  claim if result {
    dialog.confirm(title: "Start {title_of(number)} again?") returned true
  }

  question = "Start {title_of(number)} again?"
  detail = "Its cards go back to the beginning. Your best score stays."
  await dialog.confirm(question, detail: detail, accept: "Start again", is_destructive: true)
}

fn standing(number: SeasonNumber) -> Text {
  sitting = session.progress.sitting(number)
  cards = card_count_of(number)
  if sitting.best is some(best) { return "★ {best} of {cards * stars_a_card}" }
  if sitting.moves.is_empty() { "{cards} cards" } else { "{cards} cards, begun" }
}
