// The dialog that brings the morning's news, one piece at a time.
import widgets/dialog { Dialog }
import ../seasons/seasons { month_of }
import ../session
import ./delivery { Delivery }
import ./telegram { TelegramForm }

pub view NewsDialog() {
  if session.news.first() is some(item) {
    <Dialog key={item} class="baize" aria-label="News" on.close={session.dismiss_news()}>
      match item {
        :delivery(number) => if session.office.cards.get(number) is some(card)
            and card.delivered is some(stop) {
          <Delivery card={card} stop={stop} month={month_of(session.season_number)}/>
        }
        :telegram(sender) => if session.office.telegrams_from(sender) is [.., earlier, latest] {
          <TelegramForm telegram={latest} earlier={earlier.stays}/>
        }
      }
      <footer>
        <button
          class="primary"
          autofocus
          on.click={if event.click_count <= 1 { session.dismiss_news() }}
        >
          "Carry on"
        </button>
      </footer>
    </Dialog>
  }
}
