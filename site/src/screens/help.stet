// How to play.
import ../browser_fixes { DialogFromTop }

pub view Help(on.close) {
  <DialogFromTop
    id="instructions"
    class="baize instructions"
    aria-label="How to play"
    on.close={on.close()}
  >
    // The focus starts here, so that a screen reader does too, and Enter doesn't close these
    // unread.
    <h2 tabindex="-1" autofocus>"Instructions to new staff"</h2>
    <dl>
      <dt>"Aim ahead."</dt>
      <dd>
        "Everyone is on tour. A card is delivered on the first morning when it's in the same town as its traveler, so send it to where they will be."
      </dd>
      <dt>"Fill the bags."</dt>
      <dd>
        "Drag a card into a bag, or click the bag or its town. The next town's bags then come out, so you can book the whole way. Bags leave at dusk and arrive at dawn. A card with no next bag waits where it is."
      </dd>
      <dt>"Wait for a later bag."</dt>
      <dd>
        "Later and Earlier step through a line's departures, and book nothing. Choosing the bag or its town takes the one that's shown."
      </dd>
      <dt>"Put it off."</dt>
      <dd>
        "The card moves to the next bag on its line, and goes on by the same towns, later where it must. In a rush it passes over full bags. It costs no star, but the whole way has to fit in the season."
      </dd>
      <dt>"Read the map."</dt>
      <dd>
        "The tag under a town has the dates when the traveler means to be there. A red dot has the date when the card arrives."
      </dd>
      <dt>"Mind the telegrams."</dt>
      <dd>
        "Plans change. A bag that has left can't be called back, but its card can be held or redirected at the next port."
      </dd>
      <dt>"Take a hint."</dt>
      <dd>
        "Some people only say that they'll be “by a windmill”. Two towns have one, but only one is a single ride from where they were."
      </dd>
      <dt>"Earn your stars."</dt>
      <dd>
        "A card earns one for being delivered, one for being on time, and one if you didn't ask the clerk. He knows only what the office has been told, and he doesn't take hints."
      </dd>
      <dt>"Brave the rush."</dt>
      <dd>
        "Every season has a second game, its rush, which you'll find under Seasons. There a bag holds only two cards, so you may not be able to win every star. A card takes its place when it's booked, and gives it up if it's held or delivered first, or you undo that bag."
      </dd>
      <dt>"Choose who waits."</dt>
      <dd>
        "Choose a full bag, and you can take out either of its cards, or neither. That card loses the bag and all that it had booked after it. It costs no star, but Undo a bag won't put it back. The clerk only uses bags with room, and never takes a card out. It's free to learn that he finds none."
      </dd>
    </dl>
    <footer><button class="primary" on.click={on.close()}>"Back to the desk"</button></footer>
  </DialogFromTop>
}
