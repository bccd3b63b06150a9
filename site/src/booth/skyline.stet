// The view from the station's hill. The lights going out are all of the truth that the host can
// see.
import ../town/geography { Area }
import ../town/storm { Storm }

const west_to_east: List<Area> = [
  :pine_hollow, :north_hill, :depot, :orchards, :village, :millside, :flats, :school_hill,
  :quarry_end,
]

pub view Skyline(storm: Storm, now: Int) {
  live lit = Area.all.count(area => storm.has_power(area, now))

  <svg
    viewBox="0 0 1400 170"
    preserveAspectRatio="xMidYMax slice"
    role="img"
    aria-label="From the window, {@lit} of 9 neighborhoods still have lights"
  >
    <defs>
      <linearGradient id="first-light" x2="0" y2="1">
        <stop offset="0" stop-color="#42508a"/>
        <stop offset="0.6" stop-color="#e59a82"/>
      </linearGradient>
      <radialGradient id="street-glow">
        <stop offset="0" stop-color="#ffb347" stop-opacity="0.4"/>
        <stop offset="1" stop-color="#ffb347" stop-opacity="0"/>
      </radialGradient>
    </defs>
    <rect width="1400" height="170" fill="#16213c"/>
    <rect
      class="fades"
      width="1400"
      height="170"
      fill="url(#first-light)"
      opacity={F64(max(now - 380, 0)) / 130.0}
    />
    <path d="M0 84Q140 40 300 72T620 62T980 70T1400 54V170H0z" fill="#1f2d4d"/>
    <path d="M0 118Q220 88 460 108T900 102T1400 108V170H0z" fill="#2a3b5f"/>
    <path d="M680 146V112l6-26 6 26v34z" fill="#0e1526"/>
    for i, area in west_to_east key i {
      <Street x={140 + i * 140} y={132 + i * 5 % 3 * 6} has_power={storm.has_power(area, now)}/>
    }
    <path d="M0 160Q350 148 700 158T1400 154V170H0z" fill="#0e1526"/>
    <PowerLines/>
    <g class="sleet">
      for i in 0..90 {
        <path d="M{i * 157 % 1480} {i * 61 % 170}l-5 14m65-184l-5 14"/>
      }
    </g>
  </svg>
}

view Street(x: Int, y: Int, has_power: Bool) {
  <g transform="translate({x} {y})">
    <ellipse
      class="fades"
      rx="90"
      ry="48"
      fill="url(#street-glow)"
      opacity={if has_power { 1 } else { 0 }}
    />
    <path d="M60 16l9-34 9 34z" fill="#131d33"/>
    for house in 0..5 {
      <g transform="translate({house * 23 - 54} {(house * 7 + x) % 13})">
        <path d="M0 8V-5l9-8 9 8V8z" fill="#0e1526"/>
        <path d="M-1-4l10-9 10 9" fill="none" stroke="#7f9cc9" stroke-width="1.5"/>
        <rect
          class="fades"
          x="6"
          y="-3"
          width="6"
          height="6"
          fill="#ffd27a"
          opacity={if has_power { 1.0 } else { 0.06 }}
        />
      </g>
    }
  </g>
}

view PowerLines() {
  for pole in 0..5 {
    <g transform="translate({pole * 350 - 175} 96)" fill="none">
      <path d="M0-8V100M-16 2h32" stroke="#090e1a" stroke-width="4"/>
      <path d="M14 0q161 32 322 0" stroke="#9db8e0" stroke-opacity="0.5"/>
      for icicle in 1..14 {
        <path
          d="M{14 + icicle * 23} {icicle * (14 - icicle) / 3}v{4 + icicle * 5 % 7}"
          stroke="#9db8e0"
          stroke-opacity="0.5"
        />
      }
    </g>
  }
}
