// The buttons for moving on, to another card or to the next day.
import icons { Icon }
import ../browser_fixes { is_first_click }
import ../session/hand
import ../session/night_mail
import ../session/session

pub view Dispatch() {
  // With reduced motion the morning comes at once, so a double click would end two days.
  fn send(event: PointerEvent) {
    if is_first_click(event) { night_mail.send() }
  }

  <div class="dispatch">
    <button
      disabled={hand.next_astray is none}
      on.click={hand.pick_up(hand.next_astray else return)}
    >
      "Next card"
    </button>
    <button class="primary" disabled={session.game.is_over()} on.click={send(event)}>
      <Icon name={icons.moon}/>
      "Send the night mail"
    </button>
  </div>
}
