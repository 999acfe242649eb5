// The keyboard's shortcuts.
import widgets/shortcuts { Command }
import ./game
import ./hand

pub type Action = hang(Int) | undo | restart | hint | let_go

pub live named_commands: List<Command<Action>> = [
  Command { id: :undo, label: "Undo", keys: "z" },
  Command { id: :restart, label: "Restart", keys: "r" },
  Command { id: :hint, label: "Hint", keys: "h" },
  Command { id: :let_go, label: "Put the lamp back", keys: "escape" },
]

live commands = @named_commands + List.filled_by(game.class.room.hooks.size, hook => {
  Command { id: Action.hang(hook), label: "Hook {hook + 1}", keys: "{hook + 1}" }
})

var listener = shortcuts.Listener()

pub fn press(event: KeyEvent) {
  chosen = @listener.press(event, @commands) else return
  match chosen {
    :hang(hook) => game.hang_lamp(hook)
    :undo => game.take_back()
    :restart => game.restart()
    :hint => game.give_hint()
    :let_go => hand.let_go()
  }
}
