// The town's buildings and trees. A landmark stands at the origin.
import ./town { Station }

pub view Landmark(station: Station) {
  match station {
    :summit => <Observatory/>
    :abbey => <Abbey/>
    :college => <College/>
    :market => <Market/>
    :mill => <Windmill/>
    :harbor => <Lighthouse/>
  }
}

view Observatory() {
  <path class="telescope" d="M 6 -46 L 34 -70"/>
  <path class="slate" d="M -30 -28 a 30 30 0 0 1 60 0 Z"/>
  <path class="plaster" d="M -34 0 V -29 H 34 V 0 Z"/>
  <path
    class="opening"
    d="M -6 0 V -14 a 6 6 0 0 1 12 0 V 0 Z M -25 -20 h 9 v 9 h -9 Z M 16 -20 h 9 v 9 h -9 Z"
  />
}

view Abbey() {
  <path class="plaster" d="M -38 0 V -42 H -14 V -26 H 40 V 0 Z"/>
  <path class="slate" d="M -42 -42 L -26 -72 L -10 -42 Z M -14 -26 V -40 H 32 L 44 -26 Z"/>
  <path
    class="opening"
    d="M -32 0 v -12 l 6 -7 l 6 7 V 0 Z M -4 -7 v -9 l 4 -5 l 4 5 v 9 Z M 10 -7 v -9 l 4 -5 l 4 5 v 9 Z M 24 -7 v -9 l 4 -5 l 4 5 v 9 Z"
  />
  <circle class="opening" cx="-26" cy="-32" r="4"/>
}

view College() {
  <path class="brick" d="M -38 0 V -36 H 38 V 0 Z"/>
  <path class="columns" d="M -32 0 V -36 M -16 0 V -36 M 0 0 V -36 M 16 0 V -36 M 32 0 V -36"/>
  <path class="plaster" d="M -44 -34 L 0 -58 L 44 -34 Z M -42 0 v -5 h 84 v 5 Z"/>
  <circle class="opening" cy="-44" r="5"/>
}

view Market() {
  <path class="opening" d="M -36 0 V -36 H 36 V 0 Z"/>
  <path class="plaster" d="M -34 -52 H 34 L 42 -30 H -42 Z M -40 0 v -12 h 80 v 12 Z"/>
  <path
    class="brick"
    d="M -34 -52 h 14 l -5 22 h -17 Z M -7 -52 h 14 l 1 22 h -16 Z M 20 -52 h 14 l 8 22 h -17 Z"
  />
  <path class="fruit" d="M -28 -16 H 30"/>
}

view Windmill() {
  <path class="plaster" d="M -20 0 L -12 -42 H 12 L 20 0 Z"/>
  <path class="brick" d="M -15 -41 L 0 -56 L 15 -41 Z"/>
  <path class="opening" d="M -5 0 V -11 a 5 5 0 0 1 10 0 V 0 Z"/>
  <g transform="translate(0 -42)">
    <path
      class="sails"
      d="M 0 0 h 32 v 9 h -24 Z M 0 0 v 32 h -9 v -24 Z M 0 0 h -32 v -9 h 24 Z M 0 0 v -32 h 9 v 24 Z"
    />
  </g>
}

view Lighthouse() {
  <path class="plaster" d="M -32 0 L -26 -48 H -8 L -2 -22 H 38 V 0 Z"/>
  <path
    class="brick"
    d="M -30.5 -12 l 1.5 -12 h 24 l 1.5 12 Z M -27.5 -36 l 1.5 -12 h 18 l 2 12 Z M -29 -59 L -17 -70 L -5 -59 Z M -4 -21 l 4 -12 h 34 l 8 12 Z"
  />
  <path class="lamp" d="M -24 -48 v -11 h 14 v 11 Z"/>
  <path class="opening" d="M 8 0 v -14 h 9 v 14 Z M 23 -14 h 8 v 7 h -8 Z"/>
}

pub view House(x: F64, y: F64, style: Int) {
  <g transform="translate({x} {y})">
    <path class="plaster" d="M -20 0 V -26 H 20 V 0 Z"/>
    <path class={if style % 3 == 0 { "slate" } else { "brick" }} d="M -25 -25 L 0 -45 L 25 -25 Z"/>
    <path class="opening" d="M -13 0 v -16 h 9 v 16 Z M 4 -17 h 9 v 9 h -9 Z"/>
  </g>
}

pub view Tree(x: F64, y: F64, is_pine: Bool) {
  <g transform="translate({x} {y})">
    <path class="trunk" d="M 0 0 V -14"/>
    if is_pine {
      <path class="leaves" d="M -14 -7 L -5 -22 H -10 L 0 -42 L 10 -22 H 5 L 14 -7 Z"/>
    } else {
      <circle class="leaves" cy="-25" r="16"/>
    }
  </g>
}
