// Each town's postmark, drawn around the origin in the current color.
import ../rules/calendar { weekday }
import ../rules/journey { Stop }
import ../rules/towns { Town }
import ./sights { PostOfficeDrawing, SightDrawing }

type Shape = ring | cog | box | oval | octagon

table shape_of(town: Town) -> Shape {
  :farthing or :gannet or :cinder or :jetsam => :ring
  :amble or :kettle or :eider                => :cog
  :brine or :lull                            => :box
  :inkle or :dimity                          => :oval
  :marram or :hush                           => :octagon
}

table half_size(shape: Shape) -> (F64, F64) {
  :ring    => (60.0, 60.0)
  :cog     => (62.0, 62.0)
  :box     => (66.0, 50.0)
  :oval    => (82.0, 59.0)
  :octagon => (64.0, 56.0)
}

// The side on which a ring has its wavy lines.
pub table Side | sign: F64 {
  left         | -1.0
  right        | 1.0
}

// The corners of a box that holds all of a town's postmark.
pub fn corners_of(town: Town, waves: Side) -> List<(F64, F64)> {
  (x, y) = half_size(shape_of(town))
  far = if shape_of(town) == :ring { 129.0 } else { x }
  [-x, far].flat_map(side => [(side * waves.sign, -y), (side * waves.sign, y)])
}

pub table ink_of(town: Town) -> Literal {
  :farthing                   => "#30343c"
  :amble or :hush or :jetsam  => "#b02f2a"
  :brine or :kettle           => "#6a3c96"
  :cinder or :eider           => "#b1590f"
  :dimity or :gannet or :lull => "#23704c"
  :inkle or :marram           => "#24549c"
}

pub view Postmark(stop: Stop, month: Str, waves: Side) {
  live name = stop.town.title.upper_ascii()
  live date = "{weekday(stop.day).short()} {stop.day} {month}".upper_ascii()
  live shape = shape_of(stop.town)

  <g class="postmark" color={ink_of(stop.town)}>
    match @shape {
      :ring => {
        <circle r="58"/>
        <circle class="thin" r="54"/>
        for row in -2..=2 {
          <path
            class="thin"
            transform="scale({waves.sign} 1)"
            d="M 62 {row * 13} q 11 -8 22 0 t 22 0 t 22 0"
          />
        }
      }
      :cog => {
        <circle r="55"/>
        <circle class="teeth" r="59"/>
      }
      :box => {
        <rect x="-64" y="-48" width="128" height="96" rx="6"/>
        <path class="thin" d="M -64 -20 H 64 M -64 22 H 64"/>
      }
      :oval => {
        <ellipse rx="80" ry="57"/>
        <ellipse class="thin" rx="75" ry="52"/>
      }
      :octagon => {
        <path d="M -34 -54 H 34 L 62 -26 V 26 L 34 54 H -34 L -62 26 V -26 Z"/>
        <path class="thin" d="M -32 -49 H 32 L 57 -24 V 24 L 32 49 H -32 L -57 24 V -24 Z"/>
      }
    }
    if @shape is :ring | :cog {
      <g class="name"><Arched text={@name} radius={-37.0} degrees_apart={20.0}/></g>
      <g class="date"><Arched text={@date} radius={47.0} degrees_apart={-10.5}/></g>
    } else {
      <text class="name" y="-26">{@name}</text>
      <text class="date" y="36">{@date}</text>
    }
    <g transform="translate(0 18) scale(0.82)">
      if stop.town.sight is some(sight) {
        <SightDrawing sight={sight}/>
      } else {
        <PostOfficeDrawing/>
      }
    </g>
  </g>
}

view Arched(text: Str, radius: F64, degrees_apart: F64) {
  for i, letter in text.bytes key i {
    <text y={radius} transform="rotate({(F64(i) - F64(text.size - 1) / 2.0) * degrees_apart})">
      "{Char(letter)}"
    </text>
  }
}
