// A group's standing in green, amber or red, on its card or in the outlook.
import ./standing { Standing }

pub view Badge(standing: Standing, label: Str) {
  <span
    class="badge"
    class.success={standing == :ready}
    class.warning={standing == :no_docks}
    class.danger={standing == :no_word}
  >
    {label}
  </span>
}
