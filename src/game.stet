// One sitting of the game: takes each line that the player types, and returns the reply.
import printf
import ./briefing { Refusal }
import ./crew { Egg }
import ./pages
import ./plan { Plan }
import ./prose

pub type Game {
  plan: Plan = Plan.new(),
  earlier_plan: Plan? = none,  // What "undo" goes back to.
  pub readonly has_quit: Bool = false,
}

pub fn Game.new() -> Game { Game {} }

pub fn Game.reply(edit self, line: Str) -> Text {
  // Replies quote the player's words, so those have to be safe to print.
  var text = printf.replace_control_chars(line.replace("\t", " ")).lower_ascii()
  for mark in [":", ",", "?"] { text = text.replace(mark, " ") }
  @obey(text.words().list()) catch refusal { prose.paragraph(refusal.reply) }
}

fn Game.obey(edit self, words: [Str]) -> Text {
  // A command that's refused changes nothing.
  claim if fails { identical(self, old self) }

  match words {
    [] => ""
    ["help"] => pages.help
    ["help", "orders"] => pages.orders_help
    ["map"] => pages.map()
    ["crew"] => pages.crew()
    ["orders" | "plan"] => @listing(Egg.all)
    ["orders" | "plan", name] => @listing(briefing.eggs_named(name))
    ["undo"] => {
      earlier = @earlier_plan else fail Refusal { reply: "There is nothing to take back." }
      @adopt(earlier)
      "\"As you were.\" The last change to the orders is taken back."
    }
    ["quit"] => {
      @has_quit = true
      "The lid of the carton closes. You were never here."
    }
    else => {
      amended = briefing.amend(@plan, words)
        else fail Refusal { reply: "Six blank faces. Type \"help\" to see what you can say." }
      @adopt(amended.plan)
      @listing(amended.eggs)
    }
  }
}

fn Game.adopt(edit self, take plan: Plan) { @earlier_plan = replace(edit @plan, plan) }

fn Game.listing(self, eggs: [Egg]) -> Text { eggs.flat_map(egg => @plan.listing(egg)).join("\n") }
