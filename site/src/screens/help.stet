// How to play.
import widgets/dialog { Dialog }

pub view Help(on.close) {
  <Dialog class="baize" aria-label="How to play" on.close={on.close()}>
    <h2>"Instructions to new staff"</h2>
    <dl>
      <dt>"Aim ahead."</dt>
      <dd>
        "Everyone is on tour. A card is delivered on the first morning when it's in the same town as its traveler, so send it to where they will be."
      </dd>
      <dt>"Fill the bags."</dt>
      <dd>
        "Drag a card into a bag, or click the bag or its town. The next town's bags then come out, so you can book the whole way. Bags leave at dusk and arrive at dawn. A card with no next bag waits where it is."
      </dd>
      <dt>"Read the map."</dt>
      <dd>
        "The tag under a town has the dates when the traveler means to be there. A red dot has the date when the card arrives."
      </dd>
      <dt>"Mind the telegrams."</dt>
      <dd>
        "Plans change. A bag that has left can't be called back, but its card can be held or redirected at the next port."
      </dd>
      <dt>"Take a hint."</dt>
      <dd>
        "Some people only say that they'll be “by a windmill”. Two towns have one, but only one is a single ride from where they were."
      </dd>
      <dt>"Earn your stars."</dt>
      <dd>
        "A card earns one for being delivered, one for being on time, and one if you didn't ask the clerk. He knows only what the office has been told, and he doesn't take hints."
      </dd>
    </dl>
    <footer><button class="primary" on.click={on.close()}>"Back to the desk"</button></footer>
  </Dialog>
}
