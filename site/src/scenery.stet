// The sky, the sea, the hill and its road. They run on past the picture's edges, to fill a window
// of any shape.
import ./landmarks { House, Landmark, Tree }
import ./layout
import ./schedule { closing_hour, opening_hour }
import ./town { Station }

const horizon = 470.0

const hill = "M -1500 900 L -1500 760 C -700 700 -420 330 -140 170 C -20 100 90 34 220 34 C 380 34 470 86 640 116"
  + " C 760 138 812 170 838 236 C 856 282 884 300 902 356 C 920 408 942 420 957 476"
  + " C 970 526 990 542 1002 596 C 1012 644 1032 660 1042 716 C 1050 760 1100 770 1112 820 V 900 Z"

const pines = [(372.0, 104.0), (404.0, 112.0), (470.0, 118.0), (30.0, 136.0), (-10.0, 150.0)]

table daylight(hour: Int) -> Literal {
  8       => "dawn"
  9..=15  => "noon"
  16..=17 => "evening"
  else    => "dusk"
}

pub view Scenery(hour: Int) {
  <g class="scenery {daylight(hour)}">
    <Sky hour={hour}/>
    <rect class="sea" x="-1500" y={horizon} width="4200" height="2000"/>
    <Boat x={1090.0} y={540.0} size={0.6}/>
    <Boat x={1128.0} y={660.0} size={0.9}/>
    <path class="hill" d={hill}/>
    <path
      class="meadow"
      d="M -140 170 C -20 100 90 34 220 34 C 380 34 470 86 640 116 C 420 90 300 70 210 78 C 100 88 0 130 -140 170 Z"
    />
    for i, pine in pines key i { <Tree x={pine.0} y={pine.1} is_pine={true}/> }
    for station in Station.all { <Terrace station={station}/> }
  </g>
}

view Sky(hour: Int) {
  live share_of_day = F64(hour - opening_hour) / F64(closing_hour - opening_hour)
  live sun_x = 860.0 + 250.0 * @share_of_day
  live sun_y = 190.0 - 400.0 * @share_of_day + 675.0 * @share_of_day * @share_of_day

  <linearGradient id="sky" gradientUnits="userSpaceOnUse" x1="0" y1="0" x2="0" y2={horizon}>
    <stop class="zenith" offset="0"/>
    <stop class="haze" offset="1"/>
  </linearGradient>
  <rect fill="url(#sky)" x="-1500" y="-1500" width="4200" height="2000"/>
  <g class="sun" style.transform="translate({@sun_x}px, {@sun_y}px)">
    <circle r="54" opacity="0.25"/>
    <circle r="34"/>
  </g>
  <path class="cloud" d="M 960 290 a 18 18 0 0 1 14 -28 a 27 27 0 0 1 52 -6 a 18 18 0 0 1 12 34 Z"/>
  <path class="cloud" d="M 1090 200 a 13 13 0 0 1 10 -20 a 20 20 0 0 1 38 -4 a 13 13 0 0 1 8 24 Z"/>
  <path class="far-hills" d="M 820 471 Q 930 380 1010 430 Q 1060 412 1130 471 Z"/>
}

view Boat(x: F64, y: F64, size: F64) {
  <g transform="translate({x} {y}) scale({size})">
    <g class="boat">
      <path class="sail" d="M 2 -8 V -54 L 28 -8 Z M -3 -8 V -42 L -22 -8 Z"/>
      <path class="hull" d="M -27 -5 H 31 L 21 7 H -19 Z"/>
    </g>
  </g>
}

// A station's stretch of road, with the tunnel that it comes out of and the buildings along it.
view Terrace(station: Station) {
  live start = layout.tunnel_x(station)
  live end = layout.bend_x(station)
  live home = layout.landmark(station)

  <g transform="matrix(1 {layout.slope} 0 1 0 {layout.level(station)})">
    if station == :harbor {
      <Quay end={@end}/>
    } else {
      <path class="wall" d="M {@start} 50 H {@end - 14.0} q -8 16 -30 16 H {@start} Z"/>
    }
    <path
      class="pavement"
      d="M {@start + 14.0} -6 H {@end - 30.0} q 20 0 26 18 H {@start + 14.0} Z"
    />
    <path class="road" d="M {@start} 10 H {@end - 10.0} c 26 0 26 46 -14 46 H {@start} Z"/>
    <path class="road-line" d="M {@start + 150.0} 33 H {@end - 16.0}"/>
    <path class="portal" d="M {@start - 26.0} 62 V 12 a 26 26 0 0 1 52 0 V 62 Z"/>
    <path class="tunnel" d="M {@start - 18.0} 58 V 14 a 18 19 0 0 1 36 0 V 58 Z"/>
    <Suburb x={@start - 64.0} count={Int(station) + 1}/>
  </g>
  <g transform="translate({@home.x} {@home.y})"><Landmark station={station}/></g>
}

view Quay(end: F64) {
  <rect class="sea" x="-1500" y="70" width="4200" height="200"/>
  <path class="wall" d="M -1500 50 H {end + 8.0} V 76 H -1500 Z"/>
  <path class="waves" d="M -1500 92 H 2700"/>
}

// Houses and trees to the left of the tunnel, where the hill gets wider as it goes down.
view Suburb(x: F64, count: Int) {
  for i in 0..count {
    left = x - 104.0 * F64(i)
    if count > 1 {
      <House x={left} y={if i % 2 == 0 { 4.0 } else { 40.0 }} style={i + count}/>
    }
    <Tree x={left - 46.0} y={if i % 2 == 0 { 52.0 } else { 10.0 }} is_pine={count < 3}/>
  }
}
