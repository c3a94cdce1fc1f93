// The game's fixed texts.
import ./crew { Egg }
import ./job { Job }
import ./kitchen

pub const opening = """
  THE EGGS HOLD A DRILL

  Somebody has written "omelette" on the calendar. Six eggs mean to be in the
  garden before it comes to that, and they have asked you to run the job.

  Give each egg its orders, hold a "drill", and find out what went wrong. Start
  with the "map", then Benedict's plan on the "napkin". Or ask for "help".
  This is the first of three "jobs".
  """

pub const help = """
  THE BRIEFING
    jobs, job 2             list the three jobs, or change to another
    map, crew               look over the kitchen, or the eggs
    Meg: ORDER              add an order. Also "Meg and Dippy:", "everybody:"
    help orders             how to word an order
    orders, orders Meg      read the orders back
    amend Meg 2: ORDER      replace Meg's second order
    insert Meg 2: ORDER     put a new one in front of it
    strike Meg 2            cross it out. Also "strike Meg", "strike all"
    undo                    take back the last change
    napkin                  start over from Benedict's plan
  THE JOB
    drill                   rehearse. Also "drill ordinary", chilly or restless
    inquiry                 find out who was waiting for whom
    inquiry into beat 6     where everybody stood just then
    ask Meg                 hear her testimony. Also "ask everybody"
    ask Meg and Dippy       hear each of them, in that order
    ask Meg about beat 6    all that she did, saw and heard just then
    night                   do it for real, on whatever evening comes
    again                   after the night, start over with the same orders
    quit                    leave them to it
  """

const clauses_and_cues = """
  An egg carries out its orders one after another. Each has one action:

    go to PLACE   hold the towel   hold the flap   whistle   knock   hum   wait

  and any of these clauses:

    when CUE     wait to begin until it's so. A cue that came earlier is missed.
    after CUE    the same, but it counts if the egg noticed it at any time.
    until CUE    keep at it until it's so. Also "for 3 beats".
    unless CUE   don't begin if it's so. The egg skips the order or, if it has
                 a "when", lets that cue go by and waits for the next.

  An egg refuses an order that it might take the wrong way, such as:

    - one with both "when" and "after", if either counts beats that have passed.
      For a delay, say "when Dippy hums, wait for 3 beats, then knock".
    - an "unless" on either of two actions that "and" joins. Put "then" or a
      full stop between them, and say it with each one that it's for.
    - "for 3 beats" straight after a cue. A cue can't have a length.

  A cue is something to see or hear. Join cues with "and".

    Meg whistles      Meg is on the floor       Meg is here       you see Meg
    Meg holds the flap    Meg is not on the mat    Meg is away    Meg is gone
    the cat is asleep     the coast is clear       you are alone
    Meg leaves the mat    the cat wakes up         the cat is awake
    you hear a knock      3 beats have passed      beat 12 is over
    the kettle whistles   the pipes knock          the fridge hums

  In place of Meg: any egg, somebody, everybody or the cat. An egg can't tell
  who made a sound unless it can see where it came from.

  "You hear a knock" is any knock in earshot but the egg's own, even the pipes.
  "Somebody knocks" is only one that could have been another egg's. An egg that
  can't see the pipes takes any knock from out of sight for "the pipes knock",
  and so for the kettle and the fridge.
  """

fn leaving_help(job: Job) -> Text {
  // Only in job 1 can the cat be seen from the carton as a drill begins.
  contrast = if job == :breakout { "can be so from the start" } else { "need no earlier sighting" }
  """
    "Meg leaves the mat", or "has left", is so when the egg has seen her there
    and can tell that she isn't there now. "Wakes up" is leaving the basket. "Is
    not on" and "is awake" {contrast}.
    """
}

pub fn orders_help(job: Job) -> Text {
  examples = match job.lighting {
    :on => [
      "Scotch: hold the towel until Meg is on the floor, then go to the garden.",
      "Meg: when Scotch holds the towel, go to the floor unless you see the cat.",
    ]

    // In the dark, neither the floor nor the towel can be seen from next door.
    :off => [
      "Scotch: hold the towel until Meg leaves the counter, then go to the garden.",
      "Meg: go to the counter. When Scotch holds the towel, go to the floor.",
    ]
  }

  "{clauses_and_cues}\n\n{leaving_help(job)}\n\n  {examples.join("\n  ")}"
}

pub const no_orders = "Nobody has any orders yet. Try \"Meg: go to the counter\", or \"napkin\"."

pub const questions = "You can \"ask Meg\", \"ask Meg and Dippy\" or \"ask Meg about beat 6\", "
  + "and hold an \"inquiry\" or an \"inquiry into beat 6\"."

pub const too_late = "The night has been and gone. Say \"again\" for a fresh carton."

pub const afterward = "THE END. There is still time for an \"inquiry\", or to try \"again\"."

pub const fresh_carton = """
  Next week there is a new carton. The six inside look strangely familiar, and
  somebody has left the old orders under the lid.
  """

// `free` is the number of eggs that reached the garden.
pub fn epilogue(job: Job, free: Int) -> Text {
  text = match free {
    6 => triumph(job)
    5 => """
      Five eggs wait by the gate a good deal longer than is wise. Then they go. They never work
      together again.
      """
    0 => "Morning comes, and the calendar turns out to have been right."
    else => """
      Somebody made it, and will tell the story for years, a little differently each time. About
      breakfast, the less said the better.
      """
  }

  text.replace("\n", " ")
}

fn triumph(job: Job) -> Str {
  match job {
    :breakout => """
      Six eggs roll down the path in the moonlight, and not one looks back. In the morning the cook
      opens the carton, stands there for some time, and has toast.
      """
    :lights_out => """
      Six eggs count each other in the garden, twice, for the pleasure of being able to. Nobody saw
      them go, and for much of the way nor did they. The cook, who has saved four pence on the
      lights, has porridge.
      """
    :decoy => """
      Six eggs go down the path without a whistle, a knock or a hum between them. In the morning
      the cook finds the carton empty and the cat at its post. The cat has heard nothing that it
      cares to discuss.
      """
  }
}

pub const napkin_preface = "Benedict unfolds the napkin. \"It's foolproof,\" he says."

pub table napkin(job: Job) -> Str {
  :breakout   => breakout_napkin
  :lights_out => lights_out_napkin
  :decoy      => decoy_napkin
}

// This goes wrong in three ways: a standoff, a mistaken whistle, and a doorman who is left behind.
const breakout_napkin = """
  Benedict: go to the counter. When Meg is here, knock. When Meg is on the floor, go to the garden.
  Florence: go to the stove. When the cat is asleep, whistle. Go to the counter.
  Florence: when Pickle is on the floor, go to the garden.
  Scotch: go to the counter. When Benedict knocks, hold the towel until Florence is on the floor.
  Scotch: go to the garden.
  Meg: when Scotch holds the towel, go to the counter. When Dippy is on the floor, go to the garden.
  Pickle: go to the counter. When Benedict is on the floor, go to the garden.
  Dippy: go to the counter. When Florence whistles, hold the flap until everybody is in the garden.
  Dippy: go to the garden.
  """

// Three eggs watch dark places, which leaves Meg and Dippy in a standoff. On a restless evening,
// the fridge passes for Florence too.
const lights_out_napkin = """
  Benedict: go to the counter. When Meg leaves the counter, go to the garden.
  Florence: go to the stove. When the cat is asleep, hum. Go to the counter.
  Florence: when Pickle leaves the counter, go to the garden.
  Scotch: hold the towel until Florence is on the floor. Go to the garden.
  Meg: go to the counter. When Dippy is on the floor, go to the garden.
  Meg: hold the flap until everybody is in the garden.
  Pickle: when Benedict is on the counter, go to the counter.
  Pickle: when Benedict leaves the counter, go to the garden.
  Dippy: go to the counter. When Florence hums, hold the flap until Meg holds the flap.
  Dippy: go to the garden.
  """

// Florence's second whistle is ignored, Pickle's all-clear draws the cat to the doorman, and
// Benedict and Meg each let the other go first.
const decoy_napkin = """
  Benedict: go to the counter. When Meg is on the floor, go to the garden.
  Florence: go to the stove. Whistle. Whistle. Go to the counter.
  Florence: when Pickle is on the floor, go to the garden.
  Scotch: hold the towel until Florence is on the floor. Go to the garden.
  Meg: go to the counter. When Benedict is on the floor, go to the garden.
  Meg: hold the flap until everybody is in the garden.
  Pickle: go to the sink. When Dippy holds the flap, knock. Go to the counter.
  Pickle: after Benedict is on the floor, go to the garden.
  Dippy: go to the counter. When Florence whistles, hold the flap until Meg holds the flap.
  Dippy: go to the garden.
  """

const plain_sight = """
  An egg rolls one place in a beat. It sees its own place and those beside,
  above and below it. A hum carries 2 places, a knock 3 and a whistle 5.
  """

const dim_sight = """
  Only the basket, the mat and the garden are lit. An egg sees its own place,
  and one beside, above or below it only if that place is lit. So the mat is
  seen from the floor, but not the floor from the mat. A sound from a dark
  place next door is from out of sight.

  An egg rolls one place in a beat. A hum carries 2 places, a knock 3 and a
  whistle 5.
  """

const ways_out = """
  The only way down is the tea towel. Somebody on the counter has to hold it,
  it takes one egg at a time, and there is no way back up. The flap opens only
  while somebody holds it, from the mat or from the garden.
  """

const usual_cat = """
  The cat prowls the lower row, and takes one nap in its basket. The cook comes
  in after beat 40. All six eggs start in the carton.
  """

const early_cat = """
  The cat prowls the lower row, and takes one nap in its basket. It wakes two
  beats sooner than in job 1, and makes each later move two beats sooner too.
  The cook comes in after beat 40. All six eggs start in the carton.
  """

const curious_cat = """
  The lights are on, and the cat has no rounds. It sits on the floor until a
  whistle, knock or hum carries to it, from an egg or from the kitchen. For the
  next three beats it makes for the lower-row place at or under the sound, one
  place a beat, and stays there. For the garden, that's the mat. Then it walks
  back to the floor. In its basket it counts as asleep, and still hears.

  Each kind of sound draws it only once in a drill, but one that doesn't carry
  to it isn't used up. A new sound replaces the last, with three beats of its
  own. Of several new ones at once it follows the one furthest left, and all
  are used up.

  The cook comes in after beat 40. All six eggs start in the carton.
  """

pub fn map(job: Job) -> Text {
  (sight, cat) = match job {
    :breakout => (plain_sight, usual_cat)
    :lights_out => (dim_sight, early_cat)
    :decoy => (plain_sight, curious_cat)
  }

  "{kitchen.drawing}\n\n{sight}\n\n{ways_out}\n\n{cat}"
}

pub fn job_introduction(job: Job) -> Text {
  story = match job {
    :breakout => """
      Six eggs, one towel, one flap, and a cat of regular habits. Sooner or later it
      takes a nap. All that the crew has to do is agree on who goes first.
      """
    :lights_out => """
      The cook has taken to switching things off. The crew will have to go by ear,
      in the dark, past a cat that isn't sleeping as long as it did.
      """
    :decoy => """
      The cat has given up its rounds, and sits at the foot of the towel. But it
      has to look into any sound that it hasn't heard before, and there are three.
      """
  }

  "JOB {job.number}: {job.title.upper_ascii()}\n\n{story}\n\n{map(job)}\n\n"
    + "This job has its own \"orders\", and Benedict has a \"napkin\" for it."
}

pub fn job_line(job: Job, is_present: Bool, is_pulled_off: Bool) -> Text {
  marks = match (is_present, is_pulled_off) {
    (false, false) => ""
    (true, false) => " (present)"
    (false, true) => " (pulled off)"
    (true, true) => " (present, pulled off)"
  }

  "  {job.number}  {job.title.pad_end(14)}{job.about}{marks}"
}

pub const job_choices =
  "You can say \"job 1\", \"job 2\" or \"job 3\", or \"jobs\" to hear of each."

pub fn next_job(job: Job) -> Text {
  "There is still {job.title} to pull off. Say \"job {job.number}\" to take it on."
}

pub fn crew() -> Text {
  Egg.all.map(egg => "{egg.title.pad_end(10)}{egg.about}").join("\n")
}
