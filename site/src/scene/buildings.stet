// The shops. We face those on the north side, and look down on the roofs of the rest.
import icons { Icon }
import ../rules/town { Door, Shop, Square, square_height, square_width }
import ./frame { pavement }

table emblem(shop: Shop) -> icons.Drawing {
  :noodles   => icons.soup
  :pharmacy  => icons.cross
  :dance     => icons.music
  :metro     => icons.train_front
  :laundry   => icons.washing_machine
  :bakery    => icons.croissant
  :barber    => icons.scissors
  :records   => icons.disc_3
  :cinema    => icons.clapperboard
  :hotel     => icons.concierge_bell
  :florist   => icons.flower_2
  :baths     => icons.bath
  :pawnshop  => icons.gem
  :cafe      => icons.coffee
  :books     => icons.book_open
  :toys      => icons.tram_front
  :arcade    => icons.joystick
  :fish      => icons.fish
  :jazz      => icons.piano
  :garage    => icons.wrench
  :tailor    => icons.shirt
  :diner     => icons.utensils
  :radios    => icons.radio
  :billiards => icons.triangle
}

pub view Buildings(square: Square) {
  for door in square.doors if door.side is :west | :east { <SideShop door={door}/> }
  for door in square.doors if door.side is :north | :south {
    (start, end) = frontage(square, door)
    <g color={door.shop.neon}>
      if door.side == :north {
        <NorthShop door={door} start={start} end={end}/>
      } else {
        <SouthShop door={door} start={start} end={end}/>
      }
    </g>
  }
}

// A building reaches halfway to the next door on each side.
fn frontage(square: Square, door: Door) -> (Int, Int) {
  x = door.point().x
  walls = square.doors.filter(it => it.side == door.side).map(it => (it.point().x + x) / 2)
  start = walls.last_where(wall => wall < x) else frame.left
  (start, walls.first_where(wall => wall > x) else (frame.left + frame.width))
}

view NorthShop(door: Door, start: Int, end: Int) {
  live x = door.point().x
  live roof = -770 + Int(door.shop) % 3 * 25

  <rect
    class="wall shade-{Int(door.shop) % 3}"
    x={start}
    y={@roof}
    width={end - start}
    height={-pavement - @roof}
  />
  <rect fill="url(#bricks)" x={start} y={@roof} width={end - start} height={-pavement - @roof}/>
  <ellipse fill="url(#glow-{Int(door.shop)})" cx={@x} cy="-480" rx="900" ry="370" opacity="0.55"/>
  <path class="drainpipe" d="M{end - 14} {@roof}V{-pavement}"/>
  <path class="ledge" d="M{start} {@roof}H{end}"/>
  for offset in [-1000, 1000] if start + 120 < @x + offset < end - 120 {
    <Pane x={@x + offset} y={-660} is_lit={offset < 0}/>
    <Pane x={@x + offset} y={-390} is_lit={offset > 0}/>
  }
  <g transform="translate({@x} {-pavement})">
    for side in [-1, 1] {
      <rect class="shop-window" x={side * 330 - 190} y="-250" width="380" height="180" rx="10"/>
      <path class="glazing" d="M{side * 330 - 63} -250v180m126 0v-180"/>
    }
    <path class="keeper" d="M270 -70q0 -70 42 -76a36 36 0 1 1 36 0q42 6 42 76z"/>
    <rect class="doorway" x="-80" y="-250" width="160" height="250" rx="8"/>
    <path class="glazing" d="M0 -250V0"/>
    <path class="awning" d="M-560 -280H560"/>
    <path class="awning stripes" d="M-560 -280H560"/>
    <path class="ledge" d="M-550 -326H550"/>
  </g>
  <Sign shop={door.shop} x={@x} y={-585}/>
}

view Pane(x: Int, y: Int, is_lit: Bool) {
  <rect class="pane" class.lit={is_lit} x={x - 60} y={y} width="120" height="160" rx="6"/>
  <path class="glazing" d="M{x} {y}v160m-60 -90h120"/>
  <path class="ledge thin" d="M{x - 66} {y + 166}h132"/>
}

view SouthShop(door: Door, start: Int, end: Int) {
  live x = door.point().x
  live wall = square_height + pavement

  <rect
    class="roof shade-{Int(door.shop) % 3}"
    x={start}
    y={@wall}
    width={end - start}
    height="500"
  />
  <rect fill="url(#bricks)" x={start} y={@wall} width={end - start} height="500"/>
  <ellipse
    fill="url(#glow-{Int(door.shop)})"
    cx={@x}
    cy={@wall + 220}
    rx="750"
    ry="260"
    opacity="0.4"
  />

  // The wall stops at the square's corners, since the zoom buttons are beyond one of them.
  <path class="ledge" d="M{max(start, -pavement)} {@wall}H{min(end, square_width + pavement)}"/>
  <rect class="doorway" x={@x - 110} y={@wall - 24} width="220" height="60" rx="12"/>
  <Sign shop={door.shop} x={@x} y={@wall + 230}/>
}

view SideShop(door: Door) {
  live is_west = door.side == :west
  live wall = if @is_west { -pavement } else { square_width + pavement }
  live middle = if @is_west { @wall - 250 } else { @wall + 250 }
  live letters = door.shop.title.upper_ascii().chars.list()
  live top = door.point().y - @letters.size * 68 - 110

  <g color={door.shop.neon}>
    <rect
      class="roof"
      x={@middle - 250}
      y={-pavement}
      width="500"
      height={square_height + 2 * pavement}
    />
    <rect
      fill="url(#bricks)"
      x={@middle - 250}
      y={-pavement}
      width="500"
      height={square_height + 2 * pavement}
    />
    <ellipse
      fill="url(#glow-{Int(door.shop)})"
      cx={@middle}
      cy={door.point().y}
      rx="300"
      ry="900"
      opacity="0.4"
    />
    <path class="ledge" d="M{@wall} {-pavement}V{square_height + pavement}"/>
    <rect class="doorway" x={@wall - 30} y={door.point().y - 110} width="60" height="220" rx="12"/>
    <rect
      class="board"
      x={@middle - 125}
      y={@top - 50}
      width="250"
      height={@letters.size * 136 + 300}
      rx="60"
    />
    <g class="neon">
      <Emblem shop={door.shop} x={@middle - 80} y={@top}/>
      for i, letter in @letters key i {
        <text x={@middle} y={@top + 305 + i * 136}>"{letter}"</text>
      }
    </g>
  </g>
}

// The lettering is given its width, so that it fits its board in any font.
view Sign(shop: Shop, x: Int, y: Int) {
  live lettering = shop.title.char_count() * 84
  live start = x - (@lettering + 200) / 2

  <rect class="board" x={@start - 55} y={y - 108} width={@lettering + 310} height="216" rx="60"/>
  <g class="neon">
    <Emblem shop={shop} x={@start} y={y - 80}/>
    <text x={x + 100} y={y + 43} textLength={@lettering} lengthAdjust="spacingAndGlyphs">
      {shop.title}
    </text>
  </g>
}

view Emblem(shop: Shop, x: Int, y: Int) {
  <g transform="translate({x} {y})"><Icon name={emblem(shop)} width="160" height="160"/></g>
}
