// Please Forward: a game of routing postcards to people who won't keep still.
import ./map/map { IslandMap }

view Page() {
  <main class="office light">
    <h1>"Please Forward"</h1>
    <IslandMap/>
  </main>
}
