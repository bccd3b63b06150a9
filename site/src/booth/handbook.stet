// The advice that the day host left.
import widgets/dialog
import widgets/shortcuts
import ./keys { desk_commands }

pub view Handbook(on.close) {
  <dialog.Dialog aria-label="How to host" on.close={on.close()}>
    <div class="stack">
      // Otherwise the button at the foot gets the focus, and the note opens at its end.
      <h2 tabindex="-1" autofocus>"A note from the day host"</h2>
      <p>
        <strong>"Make them count their beds. "</strong>
        "“Plenty of room” brings people from all over town. A small number brings only those nearby. The four halls hold the most, if they have heat."
      </p>
      <p>
        <strong>"Ask who saw it. "</strong>
        "Some rumors are true. A caller who lives nearby can go and look, and reading out your note is quicker than airing a call."
      </p>
      <p>
        <strong>"Get the address. "</strong>
        "Every neighborhood has someone with a stove and a tractor, and they'll come sooner if they know where to go."
      </p>
      <p>
        <strong>"Ring out. "</strong>
        "Any house in the phone book can be rung, and it takes ten minutes whether or not they answer. Whoever does can go and look, or count a shelter's beds, but has no story for the air. Any move but a question to them ends the call. If the house is already holding, you just pick up its line."
      </p>
      <p>
        <strong>"Have someone look in. "</strong>
        "The old people who live alone never answer, so ask anyone who's indoors in their neighborhood. That takes five minutes. A neighbor passes on the news, and fetches them if there's a place by the stove or in the shelter. If not, you get an appeal, which nobody hears until you read it out."
      </p>
      <p>
        <strong>"Not everyone's listening. "</strong>
        "Batteries die and people doze. A correction may never catch up with the mistake."
      </p>
      <p>
        <strong>"Say it again. "</strong>
        "“Repeat…” in the on-air log reads an entry out once more, for those who missed it. That takes five minutes, and you can do it as often as you like, unless the entry is struck out. It's still old news, so anyone who has seen otherwise since will believe their own eyes."
      </p>
      <p>"Callers hold for up to an hour. The keys 1 to 6 pick up a line."</p>
      <shortcuts.Sheet commands={desk_commands}/>
      <button on.click={on.close()}>"Back to the phones"</button>
    </div>
  </dialog.Dialog>
}
