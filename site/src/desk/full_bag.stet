// The question that a full bag asks: which of its two cards to take out, or neither.
import ../art/portraits { Stamp }
import ../browser_fixes { DialogFromTop, is_first_click }
import ../rules/calendar { date }
import ../rules/card { Postcard }
import ../session/booking
import ../session/hand
import ../session/session
import ../wording { evening }

pub view FullBagQuestion() {
  if booking.full_bag is some(bag) and hand.card is some(in_hand) {
    <DialogFromTop
      id="full-bag-question"
      class="baize"
      aria-labelledby="full-bag"
      on.close={booking.take_neither_out()}
    >
      <h2 id="full-bag">"The bag to {bag.to.title} is full"</h2>
      <p class="question">
        "It leaves {bag.from.title} {evening(bag.leaves, session.office.today)}. "
        "Which card will you take out, to make room for {in_hand.postcard.to.short}'s?"
      </p>
      <div class="rivals">
        for number, card in session.office.cards key number {
          if card.journey.bags.has(bag) {
            <Rival postcard={card.postcard} on.choose={booking.take_out(number)}/>
          }
        }
      </div>
      <p class="cost">"That card loses this bag, and any that it has booked after it."</p>
      <footer>
        <button autofocus on.click={booking.take_neither_out()}>"Neither"</button>
      </footer>
    </DialogFromTop>
  }
}

view Rival(postcard: Postcard, on.choose) {
  // The question comes up under the pointer, so a double click on the bag would answer it unread.
  <button class="plain rival" on.click={if is_first_click(event) { on.choose() }}>
    <span class="particulars">
      <strong>"Take out {postcard.to.short}'s card"</strong>
      <span>"To {postcard.to.name_in_full}"</span>
      <span>"From {postcard.note.signed}"</span>
      <span>"Due by {date(postcard.due)}"</span>
    </span>
    <Stamp traveler={postcard.to}/>
  </button>
}
