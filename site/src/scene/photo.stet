// The picture of the square. Nothing in it moves, since its filters are slow to draw.
import ../rules/town { Fixture, Square }
import ../rules/tracks { Track }
import ./buildings { Buildings }
import ./frame
import ./slush { Slush }

pub view Photo(square: Square, shown: List<Track>) {
  <svg
    class="photo"
    viewBox={frame.view_box}
    role="img"
    aria-label="Tracks in the snow of {square.name}"
  >
    <defs>
      <Textures/>
      for door in square.doors {
        <radialGradient id="glow-{Int(door.shop)}">
          <stop offset="0" stop-color={door.shop.neon}/>
          <stop offset="0.45" stop-color={door.shop.neon} stop-opacity="0.38"/>
          <stop offset="1" stop-color={door.shop.neon} stop-opacity="0"/>
        </radialGradient>
      }
    </defs>
    <rect class="snow" x="-120" y="-120" width="4640" height="3040" filter="url(#drifts)"/>
    for door in square.doors {
      <circle
        class="pool"
        fill="url(#glow-{Int(door.shop)})"
        cx={door.point().x}
        cy={door.point().y}
        r="1150"
      />
    }
    <Slush square={square} shown={shown}/>
    for i, fixture in square.fixtures key i { <FixtureDrawing fixture={fixture}/> }
    <Buildings square={square}/>
  </svg>
}

view Textures() {
  <filter id="drifts" x="0" y="0" width="1" height="1" color-interpolation-filters="sRGB">
    <feTurbulence type="fractalNoise" baseFrequency="0.0009 0.0022" numOctaves="5" seed="4"/>
    <feColorMatrix
      values="0.24 0 0 0 0.28  0.25 0 0 0 0.33  0.24 0 0 0 0.53  0 0 0 0 1"
      result="drifts"
    />
    <feTurbulence type="fractalNoise" baseFrequency="0.07"/>
    <feColorMatrix values="0 0 0 0 1  0 0 0 0 1  0 0 0 0 1  1.6 0 0 0 -1"/>
    <feComposite in2="drifts"/>
  </filter>
  <filter
    id="ragged"
    filterUnits="userSpaceOnUse"
    x="-120"
    y="-120"
    width="4640"
    height="3040"
    color-interpolation-filters="sRGB"
  >
    <feTurbulence type="fractalNoise" baseFrequency="0.011" numOctaves="2"/>
    <feDisplacementMap in="SourceGraphic" scale="36" xChannelSelector="R" yChannelSelector="G"/>
    <feGaussianBlur stdDeviation="3.5"/>
  </filter>
  <filter id="ripples" filterUnits="userSpaceOnUse" x="-120" y="-120" width="4640" height="3040">
    <feTurbulence type="fractalNoise" baseFrequency="0.004 0.022" numOctaves="2"/>
    <feColorMatrix values="0 0 0 0 0  0 0 0 0 0  0 0 0 0 0  3 0 0 0 -0.85"/>
    <feComposite in="SourceGraphic" operator="in"/>
  </filter>
  <pattern id="bricks" width="160" height="110" patternUnits="userSpaceOnUse">
    <path class="mortar" d="M0 3h160M0 58h160M40 3v55M120 58v55"/>
  </pattern>
}

view FixtureDrawing(fixture: Fixture) {
  live plinth = frame.line_through(fixture.obstacle().corners) + "Z"

  <path class="plinth" d={@plinth}/>
  match fixture {
    :fountain(center) => {
      <g transform="translate({center.x} {center.y})">
        <circle class="basin" r="255"/>
        <path class="cracks" d="M-190 -60l80 30l30 -70M60 90l50 40l-10 60M110 -140l20 70l70 20"/>
        <circle class="basin" r="85"/>
        <circle class="snowcap" r="28"/>
      </g>
    }
    :kiosk(center) => {
      <g transform="translate({center.x} {center.y})">
        <rect class="booth" x="-215" y="-40" width="430" height="215" rx="14"/>
        <rect class="hatch" x="-175" y="25" width="350" height="115" rx="10"/>
        <path class="snowcap" d="M-170 -180h340l75 150q0 30 -30 30h-430q-30 0 -30 -30z"/>
        <text class="news" y="116">"NEWS"</text>
      </g>
    }
  }
}
