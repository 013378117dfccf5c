// The map of the islands.
import extra/zoomable { Zoomable }
import ../rules/towns { Town }
import ./geography { spot }
import ./scenery { Islands, Landmarks, Lines }

pub view IslandMap() {
  <section class="map">
    <Zoomable label="Map of the Lesser Perhaps" fills most={3.0}>
      <svg viewBox="0 0 1000 600" role="img" aria-label="The islands and their mail services">
        <Islands/>
        <Lines/>
        <Landmarks/>
        for town in Town.all { <TownMarker town={town}/> }
      </svg>
    </Zoomable>
  </section>
}

view TownMarker(town: Town) {
  <g class="town" data-town={town.name} transform="translate({spot(town).text()})">
    <circle class="dot" r="7"/>
    <text y="28">{town.title}</text>
  </g>
}
