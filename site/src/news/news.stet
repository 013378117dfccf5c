// The dialog that brings the morning's news, one piece at a time.
import ../browser_fixes { DialogFromTop, is_first_click }
import ../rules/morning { News }
import ../seasons/seasons { month_of }
import ../session/reading { Showing }
import ../session/session
import ./album { Album, NextSeasonButton }
import ./delivery { Delivery }
import ./telegram { TelegramForm }

pub view NewsDialog() {
  // The next piece of news takes this one's place, so a double click would skip it.
  fn dismiss(showing: Showing, event: PointerEvent) {
    if is_first_click(event) { reading.close(showing) }
  }

  if reading.showing is some(showing) {
    <DialogFromTop
      key={showing}
      id="news"
      class="baize"
      aria-label="News"
      on.close={reading.close(showing)}
    >
      <Story item={showing.piece} on.close={reading.close(showing)}/>
      // The focus starts here, so that Enter closes the news.
      <footer>
        if showing.piece == :album {
          <button autofocus on.click={dismiss(showing, event)}>"Back to the desk"</button>
          <NextSeasonButton on.leave={reading.close(showing)}/>
        } else {
          <button class="primary" autofocus on.click={dismiss(showing, event)}>"Carry on"</button>
        }
      </footer>
    </DialogFromTop>
  }
}

view Story(item: News, on.close) {
  match item {
    :delivery(number) => {
      card = session.office.cards.get(number) else return
      stop = card.delivered else return
      <Delivery card={card} stop={stop} month={month_of(session.season_number)}/>
    }
    :telegram(number) => {
      telegrams = session.office.telegrams
      telegram = telegrams.get(number) else return
      earlier = telegrams[..number].last_where(it => it.sender == telegram.sender) else return
      <TelegramForm telegram={telegram} earlier={earlier.stays} on.redirect={on.close()}/>
    }
    :album => <Album/>
  }
}
