// The rules, and the prompts that lead a player through the first hour.
import widgets/dialog
import widgets/shortcuts
import ./card
import ./fleet { van_capacity }
import ./keys
import ./schedule { closing_hour, opening_hour }
import ./score { star_percents }
import ./state
import ./wording
import ./words

pub view Help(on.close) {
  <dialog.Dialog class="help" aria-label="How to play" on.close={on.close()}>
    <div class="stack">
      <header class="row">
        <h2>"How to play"</h2>
        <button class="end" on.click={on.close()}>"Close"</button>
      </header>
      <p>
        "You run a bike share whose bikes are letters, from {wording.clock(opening_hour)} to {wording.clock(closing_hour)}. "
        "Carry {star_percents[0]}% of the day's riders for a star, {star_percents[1]}% for two and {star_percents[2]}% for three."
      </p>
      <ul>
        <li>
          <b>"Spell a word for each group. "</b>
          "It takes one letter for each rider, from the bikes at their station. A group waits for the hour that it comes in and the next, and then walks."
        </li>
        <li>
          <b>"The letters stay where they're ridden to. "</b>
          "A trip needs a free dock for each bike at its destination, and reserves them as it leaves. Everything arrives when the hour ends."
        </li>
        <li>
          <b>"Most trips go downhill. "</b>
          "Once an hour, the van can haul up to {van_capacity} bikes from one station to another. The outlook says where they'll be needed."
        </li>
        <li>
          <b>"The outlook shows next hour. "</b>
          "It lists who would be waiting if the hour ended now, and the newcomers also stand faintly on the map's roads. Once this hour's trips have arrived, each group is Ready, or has a word but No docks at its destination, or has No word. Each is judged alone, so two that are Ready may want the same bikes or docks. The last hour has no outlook."
        </li>
        <li>
          <b>"Look before you send. "</b>
          "While the open card has a trip that could go, the outlook is a preview, as if it had been sent, and the card names each group whose mark would change. Before those, it names any other group on its last chance whose badge would change. The badges on the waiting cards are still about now."
        </li>
        <li>
          <b>"Suggest a load is a hint. "</b>
          "While the van is in, you can ask for a load for any group that isn't Ready by the trips that you've sent. That puts back an unsent trip, and loads the van with the fewest bikes that would bring the letters or clear the docks, sparing the other Ready groups if so few can. The group then rides for free, even if you undo the load or never send it. If no load would do, asking costs nothing."
        </li>
        <li>
          <b>"Awkward letters pay best. "</b>
          "Every rider pays the sum of the word's letters, so KAYAK earns $80 and TEA earns $9. After a hint, the group rides for free. The game never suggests a coarse word, so now and then a group that can ride has no hint."
        </li>
        <li>
          <b>"Impossible means impossible. "</b>
          "A group is only marked so when none of the {words.all.size.with_commas()} listed words can be made at its station. Unless this is its last chance, the van may still save it."
        </li>
      </ul>
      <h3>"Keys"</h3>
      <p>"Type letters to choose bikes, and press Enter to send them off."</p>
      <shortcuts.Sheet commands={keys.commands}/>
    </div>
  </dialog.Dialog>
}

pub view Prompt() {
  if state.day.hour == opening_hour {
    <p class="prompt">
      if state.day.fleet.is_van_out() and state.day.waiting().is_empty() {
        "That's all for now. Press Next hour, and watch them go."
      } else if card.draft?.carrier == :van {
        "The van can take bikes to where the next groups will need them. Load it and send it if you like, and then press Next hour."
      } else {
        "The bikes are letters. Type or tap a word for each group, and they'll ride it to their destination."
      }
    </p>
  }
}
