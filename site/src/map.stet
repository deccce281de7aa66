// The picture of the town, with every dock and every bike.
import ./fares
import ./fleet { Dock }
import ./layout
import ./scenery { Scenery }
import ./state
import ./town { Station }

pub view TownMap() {
  <svg
    viewBox="0 0 {layout.width} {layout.height}"
    role="img"
    aria-label="The town's six stations, and their bikes"
  >
    <Scenery hour={state.day.hour}/>
    for station in Station.all { <Rack station={station}/> }
    for id in 0..state.day.fleet.bikes.size { <Bike id={id}/> }
  </svg>
}

view Rack(station: Station) {
  live sign = layout.landmark(station)

  <g class="sign" transform="translate({@sign.x + 4.0} {@sign.y + 16.0})">
    <rect x="-46" y="-14" width="92" height="28" rx="7"/>
    <text y="6">{station.label}</text>
  </g>
  for number in 0..station.docks {
    spot = layout.dock(Dock { station, number })
    <path
      class="dock"
      transform="translate({spot.x} {spot.y})"
      d="M -11 2 V -14 a 11 11 0 0 1 22 0 V 2"
    />
  }
}

view Bike(id: Int) {
  live bike = state.day.fleet.bikes[id]
  live spot = layout.bike(state.day.fleet, id)

  <g
    class="bike"
    class.vowel={fares.is_vowel(@bike.letter)}
    style.transform="translate({@spot.x}px, {@spot.y}px)"
  >
    <circle class="wheel" cx="-10" cy="-5" r="7"/>
    <circle class="wheel" cx="10" cy="-5" r="7"/>
    <path class="frame" d="M -10 -5 L -6 -15 M 10 -5 L 7 -15 M 8 -44 l 2 -6 h 6 M -13 -48 h 8"/>
    <rect x="-16" y="-45" width="32" height="31" rx="7"/>
    <text y="-21">"{Char(@bike.letter)}"</text>
  </g>
}
