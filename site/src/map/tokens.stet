// The travelers and the cards, as pieces on the map. A traveler stands where their plans say.
import ../art/portraits { Medallion, color_of }
import ../art/sights { VehicleDrawing }
import ../rules/office { Office }
import ../rules/plans { layovers }
import ../rules/travelers { Traveler }
import ./tracks { Position, position }

// `rank` counts the pieces that are in the same place and come before this one.
data Token { key id: Int, traveler: Traveler, position: Position, rank: Int }

fn add_token(edit tokens: List<Token>, id: Int, traveler: Traveler, position: Position) {
  rank = tokens.count(other => other.position.at == position.at)
  tokens.push(Token { id, traveler, position, rank })
}

fn traveler_tokens(office: Office, time: F64) -> List<Token> {
  var tokens = List<Token>()
  for traveler in Traveler.all {
    add_token(
      edit tokens,
      Int(traveler),
      traveler,
      position(office.plans_of(traveler), time) else continue,
    )
  }

  tokens
}

fn card_tokens(office: Office, time: F64) -> List<Token> {
  var tokens = List<Token>()
  for number, card in office.cards {
    if not card.is_open() { continue }
    found = position(layovers(card.journey, office.last_day), time) else continue
    add_token(edit tokens, number, card.postcard.to, found)
  }

  tokens
}

pub view Tokens(office: Office, time: F64, in_hand: Int?) {
  live addressee = office.cards.get(try in_hand)?.postcard.to

  for token in traveler_tokens(office, time) {
    <g
      class="token"
      class.chosen={@addressee == token.traveler}
      data-traveler={token.traveler.name}
      transform="translate({token.position.at.text()})"
    >
      <g class="person" style.translate="{22 + token.rank * 27}px -34px">
        <Medallion traveler={token.traveler}/>
      </g>
    </g>
  }
  for token in card_tokens(office, time) {
    <g
      class="token"
      class.chosen={in_hand == token.id}
      data-piece={token.id}
      transform="translate({token.position.at.text()})"
    >
      if token.position.vehicle is some(vehicle) {
        <g transform="translate(0 8) scale({if token.position.faces_left { -1.2 } else { 1.2 }} 1.2)">
          <VehicleDrawing vehicle={vehicle}/>
        </g>
      }
      <g class="letter" style.translate="{32 + token.rank * 13}px -1px">
        <rect class="paper" x="-15" y="-10" width="30" height="20" rx="1.5"/>
        <rect x="-12" y="-7" width="9" height="10" fill={color_of(token.traveler)}/>
        <path d="M 0 -4 H 11 M 0 1 H 11 M -12 6 H 7"/>
      </g>
    </g>
  }
}
