// Please Forward: a game of routing postcards to people who won't keep still.
import widgets/dialog { ConfirmDialog }
import widgets/toasts { ToastList }
import ./desk/carrying { CarriedCard }
import ./desk/dispatch { Dispatch }
import ./desk/docket { Docket }
import ./desk/full_bag { FullBagQuestion }
import ./desk/pile { Pile }
import ./desk/rack { Rack }
import ./map/map { IslandMap }
import ./masthead { Masthead }
import ./news/news { NewsDialog }
import ./news/stamped_card { WornInk }
import ./progress { Progress }
import ./screens/season_list { agrees_to_start_again }
import ./session/booking
import ./session/night_mail
import ./session/orders
import ./session/save
import ./session/session

// No handler, on any screen, starts a game again until the player has said yes to that game.
claim before Progress.start_again(name: cleared) { agrees_to_start_again(cleared) returned true }

// Nor can one erase the games by saving a blank Progress over them.
claim never uses Progress.new except [save.slot]

// Only the dialog that shows a piece of news can mark it as read.
claim never uses Progress.mark_read except [NewsDialog]

// Only an answer to the question about a full bag takes a card out of it.
claim never uses booking.take_out except [FullBagQuestion]

// No view can go round that, or round the night, by making a move of its own.
claim never uses Progress.add_moves except [session.play]
claim never uses session.play except [booking.take_out, night_mail.send, orders.give_all]

view Page() {
  <main class="office light" on.keydown.escape={carrying.put_back()}>
    <Masthead/>
    <Pile/>
    <IslandMap/>
    <Rack/>
    <Docket/>
    <Dispatch/>
    <CarriedCard/>
    <FullBagQuestion/>
    <NewsDialog/>
    <ConfirmDialog/>
    <ToastList/>
    <WornInk/>
  </main>
}
