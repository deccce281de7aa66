// The picture of the town, with every dock and every bike. All that can be clicked here can also be
// done from the desk.
import ./card
import ./crowds { Crowd, Newcomers, Person }
import ./fares
import ./fleet { Dock, Trip }
import ./hour
import ./layout { Spot }
import ./scenery { Scenery }
import ./state
import ./town { Station }

// The draft's bikes line up on the road too, so that its word can be seen taking shape.
live lineups = state.day.fleet.trips + if card.draft is some(draft) { [draft.trip()] } else { [] }

fn seat(trip: Int, place: Int) -> Spot { layout.seat(@lineups, trip, place, hour.progress) }

pub view TownMap() {
  // On a phone the map may have been scrolled away.
  task show_the_ride {
    run while hour.is_rolling

    Window.scroll_into_view("map")
  }

  <svg
    id="map"
    viewBox="0 0 {layout.width} {layout.height}"
    class.rolling={hour.is_rolling}
    role="img"
    aria-label="The town's six stations, and their bikes"
  >
    <Scenery hour={state.day.hour}/>
    for station in Station.all { <Rack station={station}/> }
    for id in state.day.expected() { <Newcomers id={id}/> }
    for id in state.day.waiting() { <Crowd id={id}/> }
    <Van/>
    for id in 0..state.day.fleet.bikes.size { <Bike id={id}/> }
    <Riders/>
  </svg>
}

view Rack(station: Station) {
  live sign = layout.landmark(station)
  live is_van_open = card.draft?.carrier == :van

  <g
    class="sign"
    role="presentation"
    class.destination={card.draft?.to == station}
    class.clickable={@is_van_open}
    transform="translate({@sign.x + 4.0} {@sign.y + 16.0})"
    on.click={if @is_van_open { card.haul_to(station) }}
  >
    <rect x="-46" y="-14" width="92" height="28" rx="7"/>
    <text y="6">{station.label}</text>
  </g>
  for number in 0..station.docks { <Stand dock={Dock { station, number }}/> }
}

// A dock that's reserved shows the letter that's on its way.
view Stand(dock: Dock) {
  live holder = state.day.fleet.bikes.first_where(bike => bike.dock == dock)

  <Placed spot={layout.dock(dock)}>
    <path class="dock" d="M -11 2 V -14 a 11 11 0 0 1 22 0 V 2"/>
    if @holder is some(bike) and bike.place != :parked {
      <g class="reserved" data-station={dock.station.name}>
        <rect x="-15" y="-44" width="30" height="29" rx="7"/>
        <text y="-22">"{Char(bike.letter)}"</text>
      </g>
    }
  </Placed>
}

view Placed(spot: Spot, children: view(), ...g) {
  <g
    role="presentation"
    style.transform="translate({spot.x.round_to(1)}px, {spot.y.round_to(1)}px) scale({spot.scale.round_to(2)})"
    ...
  >
    children()
  </g>
}

view Bike(id: Int) {
  live bike = state.day.fleet.bikes[id]
  live trip = @lineups.first_where(trip => trip.bikes.has(id))

  <Placed
    spot={layout.bike(state.day.fleet, @lineups, id, hour.progress)}
    class="bike"
    data-id={id}
    class.vowel={fares.is_vowel(@bike.letter)}
    class.clickable={@bike.place == :parked}
    class.hauled={@trip?.carrier == :van}
    on.click={card.point_at_bike(id)}
  >
    <g class="parts">
      <circle class="wheel" cx="-9" cy="-5" r="6.5"/>
      <circle class="wheel" cx="9" cy="-5" r="6.5"/>
      <path class="frame" d="M -9 -5 L -5 -15 M 9 -5 L 6 -15 M 8 -44 l 2 -6 h 6 M -13 -48 h 8"/>
    </g>
    <rect x="-16" y="-45" width="32" height="31" rx="7"/>
    <text y="-21">"{Char(@bike.letter)}"</text>
  </Placed>
}

// These are drawn after all the bikes, so that no head is hidden by the rack behind it.
view Riders() {
  for number, trip in state.day.fleet.trips key number {
    :group(group) = trip.carrier else continue
    if state.day.groups[group].fate is :rode(_, fare) and fare > 0 {
      <Placed class="fare" spot={seat(number, trip.bikes.size)}>
        <text x="14" y="-22">"+${fare}"</text>
      </Placed>
    }
    for place in 0..trip.bikes.size {
      <Placed class="rider" spot={seat(number, place)}>
        <g transform="translate(-3 -45) scale(0.85)"><Person group={group} number={place}/></g>
      </Placed>
    }
  }
}

// The van is drawn in pieces, with a length of flatbed under each bike.
view Van() {
  live number = @lineups.find_where(trip => trip.carrier == :van and not trip.bikes.is_empty())

  if @number is some(number) {
    trip: Trip = @lineups[number]
    is_uphill = layout.is_uphill(trip)
    for place in 0..trip.bikes.size {
      <Placed class="flatbed" spot={seat(number, place)}><Flatbed/></Placed>
    }
    <Placed class="cab" spot={seat(number, if is_uphill { -1 } else { trip.bikes.size })}>
      <Cab faces_left={is_uphill}/>
    </Placed>
  } else {
    <Placed class="idle-van clickable" spot={layout.garage} on.click={card.choose_van()}>
      <Cab faces_left={true}/>
      <g transform="translate({layout.rider_spacing} 1)"><Flatbed/></g>
    </Placed>
  }
}

view Flatbed() {
  <path class="paint" d="M -19 -14 h 38 v 9 h -38 Z"/>
  <circle class="tire" cy="-3" r="6"/>
}

view Cab(faces_left: Bool) {
  <g transform="scale({if faces_left { -1 } else { 1 }} 1)">
    <path class="paint" d="M -18 -5 V -38 q 0 -5 5 -5 H 6 l 12 17 q 8 1 8 8 V -5 Z"/>
    <path class="glass" d="M -10 -37 H 3 l 8 12 H -10 Z"/>
    <circle class="tire" cx="9" cy="-3" r="6"/>
  </g>
}
