// The booth's keyboard shortcuts.
import widgets/shortcuts { Command }
import ../game
import ../station/switchboard { Line, line_count }

pub type Shortcut = pick_up(Line) | question | air | hang_up | play_record | open_book

pub const desk_commands: List<Command<Shortcut>> = [
  Command { id: Shortcut.question, label: "Question the caller's story", keys: "q" },
  Command { id: Shortcut.air, label: "Put on air", keys: "a" },
  Command { id: Shortcut.hang_up, label: "Hang up", keys: "h" },
  Command { id: Shortcut.play_record, label: "Play a record", keys: "r" },
  Command { id: Shortcut.open_book, label: "Open the phone book", keys: "b" },
]

pub const commands: List<Command<Shortcut>> = desk_commands
  + List.filled_by(line_count, line => Command {
    id: Shortcut.pick_up(line),
    label: "Pick up line {line + 1}",
    keys: "{line + 1}",
  })

pub fn run_shortcut(shortcut: Shortcut, open_book: fn()) {
  match (shortcut, game.desk) {
    (:open_book, _) => open_book()
    (:pick_up(line), _) => game.pick_up(line)
    (:play_record, _) => game.play(:play_record)
    (:question, :call(line)) => game.play(:ask(line, :press))
    (:hang_up, :call(line)) => game.play(:hang_up(line))
    (:hang_up, :outgoing) => game.play(:ring_off)
    (:air, :call(line)) => game.play(:air(line))
    (:air, :script(move)) => game.play(move)
    // There's nothing on the desk for these to act on.
    (:question | :hang_up | :air, _) => {}
  }
}
