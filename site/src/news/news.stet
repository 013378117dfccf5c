// The dialog that brings the morning's news, one piece at a time.
import widgets/dialog { Dialog }
import ../rules/morning { News }
import ../seasons/seasons { month_of }
import ../session
import ./album { Album, NextSeasonButton }
import ./delivery { Delivery }
import ./telegram { TelegramForm }

pub view NewsDialog() {
  // The next piece of news takes this one's place, so a double click would skip it.
  fn dismiss(event: PointerEvent) {
    if event.click_count <= 1 { session.dismiss_news() }
  }

  if session.news.first() is some(item) {
    <Dialog key={item} class="baize" aria-label="News" on.close={session.dismiss_news()}>
      <Story item={item}/>
      <footer>
        if item == :album {
          <button autofocus on.click={dismiss(event)}>"Back to the desk"</button>
          <NextSeasonButton/>
        } else {
          <button class="primary" autofocus on.click={dismiss(event)}>"Carry on"</button>
        }
      </footer>
    </Dialog>
  }
}

view Story(item: News) {
  match item {
    :delivery(number) => {
      card = session.office.cards.get(number) else return
      stop = card.delivered else return
      <Delivery card={card} stop={stop} month={month_of(session.season_number)}/>
    }
    :telegram(number) => {
      telegrams = session.office.telegrams
      telegram = telegrams.get(number) else return
      earlier = telegrams[..number].last_where(it => it.sender == telegram.sender) else return
      <TelegramForm telegram={telegram} earlier={earlier.stays}/>
    }
    :album => <Album/>
  }
}
