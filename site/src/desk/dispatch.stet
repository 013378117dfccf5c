// The buttons for moving on, to another card or to the next day.
import icons { Icon }
import ../session

pub view Dispatch() {
  <div class="dispatch">
    <button
      disabled={session.next_astray is none}
      on.click={session.pick_up(session.next_astray else return)}
    >
      "Next card"
    </button>
    <button class="primary" disabled={session.game.is_over()} on.click={session.send_night_mail()}>
      <Icon name={icons.moon}/>
      "Send the night mail"
    </button>
  </div>
}
