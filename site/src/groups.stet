// The list of waiting groups. The one that's chosen opens, so that its word can be spelled.
import icons { Icon }
import random
import ./badge { Badge }
import ./card
import ./draft { Draft }
import ./enter { SendButton }
import ./hints
import ./obstacles
import ./picker
import ./send_off { SendOff }
import ./standing { Standing }
import ./state
import ./wording

pub view WaitingGroups() {
  live waiting = state.day.waiting()

  <ul class="groups" aria-label="Waiting groups">
    for id in @waiting { <GroupCard id={id}/> }
  </ul>
  if @waiting.is_empty() { <p class="all-clear">"Nobody is waiting."</p> }
}

view GroupCard(id: Int) {
  live request = state.day.groups[id].request
  live standing = Standing.of(state.day.prospect(@request))
  live is_open = card.draft?.carrier == :group(id)

  <li class="job" class.open={@is_open} on.click={enter.note_click(event)}>
    <button
      class="plain job-title"
      aria-label={@request.name}
      aria-describedby="route-{id} standing-{id}"
      aria-expanded={@is_open}
      on.click={card.choose_group(id)}
    >
      <span class="job-mark">"{@request.size}"</span>
      <span class="job-words">
        <strong>{@request.name}</strong>
        <small id="route-{id}">{wording.route(@request.from, @request.to)}</small>
      </span>
      <span class="standing" id="standing-{id}">
        <Badge standing={@standing} label={wording.badge(@standing)}/>
        if state.day.is_last_chance(@request) {
          <small class="last-chance">"Last chance"</small>
        } else {
          <small>"Will wait an hour"</small>
        }
      </span>
    </button>
    if @is_open and card.draft is some(draft) {
      <Speller
        key={card.shuffle_key}
        draft={draft}
        has_hint={state.day.groups[id].has_hint}
        can_ride={@standing == :ready}
      />
    }
  </li>
}

view Speller(draft: Draft, has_hint: Bool, can_ride: Bool) {
  var shuffles = 0
  live rack = in_shuffled_order(state.day.fleet.parked_at(draft.from), @shuffles)
  live obstacle = obstacles.first(state.day, draft)

  <picker.Body>
    <picker.Seats draft={draft}/>
    <picker.Verdict
      text={@obstacle else wording.quote(state.day.fleet.letters_of(draft.bikes), has_hint)}
      is_good={@obstacle is none}
    />
    <picker.Rack draft={draft} ids={@rack}/>
    <SendOff>
      <div class="row">
        <button class="ghost small" on.click={@shuffles += 1}>
          <Icon name={icons.shuffle}/>"Shuffle"
        </button>
        <button class="ghost small" disabled={not can_ride} on.click={hints.hint()}>
          <Icon name={icons.lightbulb}/>
          "Hint (no fare)"
        </button>
        <SendButton class="end" draft={draft} can_go={@obstacle is none}>
          <Icon name={icons.bike}/>"Ride"
        </SendButton>
      </div>
    </SendOff>
  </picker.Body>
}

fn in_shuffled_order(take ids: List<Int>, shuffles: Int) -> List<Int> {
  var rng = random.new(shuffles)
  if shuffles > 0 { rng.shuffle(edit ids) }
  ids
}
