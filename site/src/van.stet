// The van's card on the desk.
import icons { Icon }
import ./card
import ./draft { Draft }
import ./enter { SendButton }
import ./fleet { van_capacity }
import ./obstacles
import ./picker
import ./send_off { SendOff }
import ./state
import ./town { Station }
import ./wording

pub view VanCard() {
  live haul = state.day.fleet.trips.first_where(trip => trip.carrier == :van)
  live is_open = card.draft?.carrier == :van

  <section class="job" class.open={@is_open} on.click={enter.note_click(event)}>
    <button
      class="plain job-title"
      aria-label="The van"
      aria-describedby="van-status"
      aria-expanded={@is_open}
      disabled={@haul is not none}
      on.click={card.choose_van()}
    >
      <span class="job-mark"><Icon name={icons.truck}/></span>
      <span class="job-words">
        <strong>"The van"</strong>
        <small id="van-status">
          if @haul is some(haul) {
            "Hauling {wording.comma_separated(state.day.fleet.letters_of(haul.bikes))} from {wording.route(haul.from, haul.to)}"
          } else {
            "Can haul up to {van_capacity} bikes this hour"
          }
        </small>
      </span>
    </button>
    if @is_open and card.draft is some(draft) { <Loader draft={draft}/> }
  </section>
}

view Loader(draft: Draft) {
  live fleet = state.day.fleet
  live obstacle = obstacles.first(state.day, draft)

  <picker.Body>
    <StationChoice
      label="From"
      chosen={draft.from}
      notes={Station.all.map(it => @fleet.rack(it).size.with_noun("bike", "bikes"))}
      on.choose={card.haul_from(value)}
    />
    <picker.Rack draft={draft} ids={@fleet.parked_at(draft.from)}/>
    <StationChoice
      label="To"
      chosen={draft.to}
      notes={Station.all.map(it => "{@fleet.room_at(it)} free")}
      on.choose={card.haul_to(value)}
    />
    <picker.Verdict
      text={
        @obstacle
          else "The van will take {wording.comma_separated(@fleet.letters_of(draft.bikes))} from {wording.route(draft.from, draft.to)}."
      }
      is_good={@obstacle is none}
    />
    <SendOff>
      <SendButton draft={draft} can_go={@obstacle is none}>
        <Icon name={icons.truck}/>
        "Send the van"
      </SendButton>
    </SendOff>
  </picker.Body>
}

view StationChoice(label: Str, chosen: Station, notes: [Text], on.choose: Station) {
  <div class="stations" role="group" aria-label={label}>
    <small>{label}</small>
    for station in Station.all {
      <button
        class="plain"
        aria-label="{label} {station.label}"
        aria-description={notes[Int(station)]}
        aria-pressed={station == chosen}
        on.click={on.choose(station)}
      >
        <b>{station.label}</b>
        <span>{notes[Int(station)]}</span>
      </button>
    }
  </div>
}
