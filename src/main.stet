// Reads the player's lines from standard input, and prints the game's replies.
import cli
import io
import system
import ./game { Game }
import ./pages

// Brief six eggs on their escape, rehearse it, and find out who was waiting for whom.
data Options {
  seed: u64?,  // fix the draw of the real night's evening
}

Options is cli.Cli

fn play(seed: u64) {
  var game = Game.new(seed)
  has_prompt = Terminal.is_terminal(:input)
  io.write_stdout("{pages.opening}\n\n")
  while not game.has_quit {
    if has_prompt { io.write_stdout("> ") }
    line = io.read_stdin_line(system.no_limit) else return
    reply = game.reply(line.utf8_lossy())
    if not reply.is_empty() { io.write_stdout("{reply}\n\n") }
  }
}

fn main() -> u8 {
  options = cli.read<Options>("eggs") catch e { return cli.report(e) }
  play(options.seed else u64(Random.below(1 << 32))) catch e { return io.report(1, "eggs: {e}") }
  0
}
