// Six in the morning, when the host finally sees what happened.
import ../game
import ../town/outcome { silent_night }
import ./roll { RollCall }
import ./summary { Summary }

pub view Dawn() {
  live town = game.night.town
  live silent = silent_night(@town.storm)

  <main class="dawn light">
    <Summary town={@town} silent={@silent}/>
    <RollCall town={@town}/>
  </main>
}
