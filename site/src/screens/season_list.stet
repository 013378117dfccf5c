// Choosing a season's ordinary game or its rush. Each is kept, so only starting again loses
// anything.
import widgets/dialog { Dialog }
import ../progress { GameName, ordinary, rush }
import ../seasons/seasons { card_count_of }
import ../rules/card { stars_a_card }
import ../session/save
import ../session/session
import ../session/switching

pub view SeasonList(on.close) {
  action start_again() {
    skip if running

    // Another tab may open a different game while the question is up.
    name = session.game_name
    if await agrees_to_start_again(name) {
      switching.start_again(name)
      await on.close()
    }
  }

  <Dialog class="baize" aria-label="Seasons" on.close={on.close()}>
    <h2>"Seasons"</h2>
    <div class="seasons">
      for number in save.progress.seasons_on_offer() {
        for name in [ordinary(number), rush(number)] key name {
          <button
            class={if name.is_rush { "rush" } else { "ordinary" }}
            aria-label={name.title()}
            aria-description={standing(name)}
            aria-pressed={name == session.game_name}
            on.click={
              switching.open_game(name)
              on.close()
            }
          >
            <strong>{name.title()}</strong>
            <span>{standing(name)}</span>
          </button>
        }
      }
    </div>
    <footer>
      <button on.click={start_again()}>"Start this season again"</button>
      <button class="primary" on.click={on.close()}>"Back to the desk"</button>
    </footer>
  </Dialog>
}

pub fn agrees_to_start_again(name: GameName) -> Bool {
  // The yes was to a question that names this game.
  claim if result {
    dialog.confirm(title: "Start {name.title()} again?") returned true
  }

  question = "Start {name.title()} again?"
  detail = "Its cards go back to the beginning. Your best score stays."
  await dialog.confirm(question, detail: detail, accept: "Start again", is_destructive: true)
}

fn standing(name: GameName) -> Text {
  sitting = save.progress.sitting(name)
  cards = card_count_of(name.season)
  if sitting.best is some(best) { return "★ {best} of {cards * stars_a_card}" }
  if sitting.moves.is_empty() { "{cards} cards" } else { "{cards} cards, begun" }
}
