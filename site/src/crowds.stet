// The waiting groups and next hour's, as they're drawn on the map.
import ./card
import ./layout
import ./schedule { Request }
import ./state
import ./town
import ./wording

const coats: [Literal] = ["#c4573c", "#1f6f8b", "#7b4f9d", "#e08a1e", "#2f7d5b", "#d2568a"]
const skins: [Literal] = ["#f5cfa8", "#b97d52", "#e3ad7d", "#7c5034", "#f9dcc0"]

pub view Crowd(id: Int) {
  live request = state.day.groups[id].request
  live prospect = state.day.prospect(@request)
  live spot = layout.queue(@request.from, @request.hour)

  <g
    class="crowd"
    role="presentation"
    class.chosen={card.draft?.carrier == :group(id)}
    class.no-room={@prospect == :no_room}
    class.impossible={@prospect == :impossible}
    class.restless={state.day.is_last_chance(@request)}
    transform="translate({@spot.x} {@spot.y})"
    on.click={card.choose_group(id)}
  >
    <rect class="reach" x="-44" y="-64" width="88" height="68"/>
    <People group={id} size={@request.size}/>
    <path
      class="bubble"
      d="M -37 -62 H 37 q 7 0 7 7 v 11 q 0 7 -7 7 H 6 l -6 6 l -6 -6 H -37 q -7 0 -7 -7 v -11 q 0 -7 7 -7 Z"
    />
    <text y="-44">{caption(@request)}</text>
  </g>
}

// A group that comes next hour is faint, and can't be chosen.
pub view Newcomers(id: Int) {
  live request = state.day.groups[id].request
  live spot = layout.approach(@request.from)

  <g class="newcomers" transform="translate({@spot.x} {@spot.y})">
    <People group={id} size={@request.size}/>
    <rect x="-130" y="-33" width="88" height="34" rx="7"/>
    <text class="due" x="-86" y="-20">"at {wording.clock(@request.hour)}"</text>
    <text class="caption" x="-86" y="-4">{caption(@request)}</text>
  </g>
}

fn caption(request: Request) -> Text {
  arrow = if town.descent(request.from, request.to) > 0 { "↓" } else { "↑" }
  "{request.size} {arrow} {request.to.label}"
}

view People(group: Int, size: Int) {
  for i in 0..size {
    <g transform="translate({13 * i - 13 * (size - 1) / 2} {i % 2 * 3})">
      <g class="person" style.animation-delay="{i * 130}ms"><Person group={group} number={i}/></g>
    </g>
  }
}

// Everyone in a group wears the same color, on foot and on a bike.
pub view Person(group: Int, number: Int) {
  <path d="M -6 0 V -10 a 6 6 0 0 1 12 0 V 0 Z" fill={coats[group % coats.size]}/>
  <circle cy="-20" r="5.5" fill={skins[(group + 2 * number) % skins.size]}/>
}
