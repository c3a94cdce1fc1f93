// One sitting of the game: takes each line that the player types, and returns the reply.
import ./pages

pub type Game { pub readonly has_quit: Bool = false }

pub fn Game.new() -> Game { Game {} }

pub fn Game.reply(edit self, line: Str) -> Text {
  match line.lower_ascii().words().list() {
    [] => ""
    ["help"] => pages.help
    ["map"] => pages.map()
    ["crew"] => pages.crew()
    ["quit"] => {
      @has_quit = true
      "The lid of the carton closes. You were never here."
    }
    else => "Six blank faces. Type \"help\" to see what you can say."
  }
}
