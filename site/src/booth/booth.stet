// The radio station, from ten until dawn.
import widgets/dialog
import widgets/shortcuts
import ../game
import ../sound
import ../town/clock { dawn, time_of_night }
import ../town/roster { HouseholdId }
import ../words/names { duration }
import ./desk { Desk }
import ./handbook { Handbook }
import ./keys { commands, run_shortcut }
import ./papers { Papers }
import ./phone_book { PhoneBook }
import ./phones { Phones }
import ./skyline { Skyline }
import ./wall_map { WallMap }

pub view Booth() {
  var listener = shortcuts.Listener()
  var shows_handbook = false
  var shows_book = false
  live now = game.night.town.now

  // The call is on the desk, so that's where the keys and a small screen go next.
  action ring(address: HouseholdId) {
    overlap if running

    @shows_book = false
    game.ring(address)
    if game.night.is_over() { return }
    await next_draw()
    Window.focus("desk")
    Window.scroll_into_view("desk")
  }

  <main
    class="booth dark"
    on.keydown={
      if not event.repeat and @listener.press(event, commands) is some(shortcut) {
        run_shortcut(shortcut, () => @shows_book = true)
      }
    }
  >
    <header>
      <Skyline storm={game.night.town.storm} now={@now}/>
      <hgroup>
        <h1>"The Ice Storm Call-In"</h1>
        <p class="eyebrow">"WTMK 1240 AM · Tamarack Falls"</p>
      </hgroup>
      <span class="sign" class.lit={game.desk is :aired(_)} aria-hidden="true">"ON AIR"</span>
      <p class="clock">
        <time>{time_of_night(@now)}</time><small>"{duration(dawn - @now)} to dawn"</small>
      </p>
    </header>
    <Phones on.open_book={@shows_book = true}/>
    <div class="console">
      <Desk/>
      <WallMap/>
      <Papers/>
    </div>
    <footer>
      <span>"Storm no. {game.night.town.storm.number}. The clock moves only when you do."</span>
      <button class="ghost small" on.click={sound.toggle()}>
        if sound.is_on { "Turn sound off" } else { "Turn sound on" }
      </button>
      <button class="ghost small" on.click={@shows_handbook = true}>"How to host"</button>
      <button class="ghost small" on.click={game.sign_off()}>"Sign off"</button>
    </footer>
    if @shows_book {
      <PhoneBook on.choose={ring(value)} on.close={@shows_book = false}/>
    }
    if @shows_handbook { <Handbook on.close={@shows_handbook = false}/> }
    <dialog.ConfirmDialog/>
  </main>
}
