// The game's fixed texts.
import ./crew { Egg }
import ./kitchen

pub const opening = """
  THE EGGS HOLD A DRILL

  Somebody has written "omelette" on the calendar. Six eggs mean to be in the
  garden before it comes to that, and they have asked you to run the job.

  Type "help" to see what you can say.
  """

pub const help = """
  map, crew                 look over the kitchen, or the eggs
  quit                      leave them to it
  """

const kitchen_notes = """
  An egg rolls one place in a beat. It sees its own place and those beside,
  above and below it. A hum carries 2 places, a knock 3 and a whistle 5.

  The only way down is the tea towel. Somebody on the counter has to hold it,
  it takes one egg at a time, and there is no way back up. The flap opens only
  while somebody holds it, from the mat or from the garden.
  """

pub fn map() -> Text { "{kitchen.drawing}\n\n{kitchen_notes}" }

pub fn crew() -> Text {
  Egg.all.map(egg => "{egg.title.pad_end(10)}{egg.about}").join("\n")
}
