import ./booth/booth { Booth }
import ./dawn/dawn { Dawn }
import ./game

view Page() {
  if game.night.is_over() { <Dawn/> } else { <Booth/> }
}
