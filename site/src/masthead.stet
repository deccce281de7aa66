// The title and the toolbar, which sit in the sky.
import icons { Icon }
import widgets/tooltips
import ./bell
import ./fares
import ./help { Help }
import ./logbook { Logbook }
import ./new_day { NewDay }
import ./summary

type Popup = help | logbook | new_day

pub view Masthead() {
  var popup: Popup? = none

  <header>
    <h1 aria-label={summary.title}>
      for i, letter in summary.title.bytes key i {
        <span
          class.vowel={fares.is_vowel([letter].upper_ascii()[0])}
          style.animation-delay="{i * 45}ms"
        >
          "{Char(letter)}"
        </span>
      }
    </h1>
    <nav aria-label="Game">
      <Tool label="How to play" icon={icons.circle_question_mark} on.press={@popup = :help}/>
      <Tool label="Logbook" icon={icons.book_open} on.press={@popup = :logbook}/>
      <Tool label="Start a day" icon={icons.sunrise} on.press={@popup = :new_day}/>
      <Tool
        label={if bell.is_muted { "Turn sound on" } else { "Turn sound off" }}
        icon={if bell.is_muted { icons.bell_off } else { icons.bell }}
        on.press={bell.toggle()}
      />
    </nav>
  </header>
  match @popup {
    some(:help) => <Help on.close={@popup = none}/>
    some(:logbook) => <Logbook on.close={@popup = none}/>
    some(:new_day) => <NewDay on.close={@popup = none}/>
    none => {}
  }
  <tooltips.Tooltips/>
}

view Tool(label: Str, icon: icons.Drawing, on.press) {
  <button class="icon" aria-label={label} data-tip={label} on.click={on.press()}>
    <Icon name={icon}/>
  </button>
}
