// The towns of the Lesser Perhaps, and what people go there to see.

pub table Sight | title: Str {
  lighthouse    | "a lighthouse"
  observatory   | "an observatory"
  volcano       | "a volcano"
  windmill      | "a windmill"
  fair          | "a funfair"
  castle        | "a castle"
}

// Each sight is in two towns, so naming one only narrows down where someone is.
pub table Town | title: Str | sight: Sight? {
  amble        | "Amble"    | :lighthouse
  brine        | "Brine"    | :fair
  cinder       | "Cinder"   | :volcano
  dimity       | "Dimity"   | :castle
  eider        | "Eider"    | :castle
  farthing     | "Farthing" | none
  gannet       | "Gannet"   | :windmill
  hush         | "Hush"     | :observatory
  inkle        | "Inkle"    | :lighthouse
  jetsam       | "Jetsam"   | :fair
  kettle       | "Kettle"   | :windmill
  lull         | "Lull"     | :volcano
  marram       | "Marram"   | :observatory
}

// The forwarding office is here, so every card starts here.
pub const office_town = Town.farthing
