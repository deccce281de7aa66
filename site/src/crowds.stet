// The waiting groups, as they're drawn on the map.
import ./layout
import ./state
import ./town

const coats: [Literal] = ["#c4573c", "#1f6f8b", "#7b4f9d", "#e08a1e", "#2f7d5b", "#d2568a"]
const skins: [Literal] = ["#f5cfa8", "#b97d52", "#e3ad7d", "#7c5034", "#f9dcc0"]

pub view Crowd(id: Int) {
  live request = state.day.groups[id].request
  live prospect = state.day.prospect(@request)
  live spot = layout.queue(@request.from, @request.hour)
  live arrow = if town.descent(@request.from, @request.to) > 0 { "↓" } else { "↑" }

  <g
    class="crowd"
    role="presentation"
    class.chosen={state.draft?.carrier == :group(id)}
    class.no-room={@prospect == :no_room}
    class.impossible={@prospect == :impossible}
    class.restless={state.day.is_last_chance(@request)}
    transform="translate({@spot.x} {@spot.y})"
    on.click={state.choose_group(id)}
  >
    <rect class="reach" x="-44" y="-64" width="88" height="68"/>
    for i in 0..@request.size {
      <g transform="translate({13 * i - 13 * (@request.size - 1) / 2} {i % 2 * 3})">
        <g class="person" style.animation-delay="{i * 130}ms"><Person group={id} number={i}/></g>
      </g>
    }
    <path
      class="bubble"
      d="M -37 -62 H 37 q 7 0 7 7 v 11 q 0 7 -7 7 H 6 l -6 6 l -6 -6 H -37 q -7 0 -7 -7 v -11 q 0 -7 7 -7 Z"
    />
    <text y="-44">"{@request.size} {@arrow} {@request.to.label}"</text>
  </g>
}

// Everyone in a group wears the same color, on foot and on a bike.
pub view Person(group: Int, number: Int) {
  <path d="M -6 0 V -10 a 6 6 0 0 1 12 0 V 0 Z" fill={coats[group % coats.size]}/>
  <circle cy="-20" r="5.5" fill={skins[(group + 2 * number) % skins.size]}/>
}
