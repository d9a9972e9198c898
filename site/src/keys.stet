// The keyboard's shortcuts.
import widgets/shortcuts { Command }
import ./game
import ./hinting
import ./music

pub type Shortcut = take_back | sing | hint | mute

pub const commands: List<Command<Shortcut>> = [
  Command { id: :take_back, label: "Take a word back", keys: "backspace" },
  Command { id: :sing, label: "Sing the chant, or skip ahead", keys: "s" },
  Command { id: :hint, label: "Get a hint", keys: "h" },
  Command { id: :mute, label: "Turn the sound off or on", keys: "m" },
]

var listener = shortcuts.Listener()

pub fn press(key: KeyEvent) {
  match @listener.press(key, commands) else return {
    :take_back => game.take_back()
    :sing => game.sing_or_skip()
    :hint => hinting.ask()
    :mute => music.toggle()
  }
}
