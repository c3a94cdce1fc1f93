// One sitting of the game: takes each line that the player types, and returns the reply.
import random
import ./briefing { Refusal }
import ./crew { Egg }
import ./drill { Drill, all_are_out, what_works_once_works_again }
import ./evening { Evening }
import ./findings
import ./job { Job }
import ./orders
import ./pages
import ./plan { Plan }
import ./prose
import ./scene { Occasion }
import ./tale
import ./testimony

pub type Game {
  capers: [Caper; 3],  // One for each job.
  job: Job = :breakout,
  pub readonly has_quit: Bool = false,
}
  claim every job: Job { @capers[Int(job)].job == job }

// All that the player has done in one job.
type Caper {
  job: Job,
  luck: random.Rng,  // Decides only what kind of evening the real night is.
  plan: Plan = Plan.new(),
  earlier_plan: Plan? = none,    // What "undo" goes back to.
  evening: Evening = :ordinary,  // What "drill" rehearses next.
  cleared: List<Evening> = [],   // The evenings on which this very plan has worked.
  last_drill: Drill? = none,
  is_pulled_off: Bool = false,
}
  // An evening is never counted as cleared on the strength of some other plan.
  claim every evening in @cleared { works_in_rehearsal(@plan, @job, evening) }

spec fn works_in_rehearsal(plan: Plan, job: Job, evening: Evening) -> Bool {
  Drill.run(plan, job, evening, :rehearsal) returns _
    and all_are_out(Drill.run(plan, job, evening, :rehearsal).last_scene())
}

spec fn works_in_every_rehearsal(plan: Plan, job: Job) -> Bool {
  every evening: Evening { works_in_rehearsal(plan, job, evening) }
}

// Says that the drill on record is a run of the plan as it stands, in this job and on this
// occasion.
spec fn Caper.has_run(self, occasion: Occasion) -> Bool {
  @last_drill is some(drill)
    and drill.plan == @plan
    and drill.job == @job
    and drill.occasion == occasion
}

spec fn Caper.has_all_out(self) -> Bool {
  @last_drill is some(drill) and all_are_out(drill.last_scene())
}

// Says that "undo" now leads to the plan of `before` if that has changed, and else where it did.
spec fn Caper.keeps_undo(self, before: Caper) -> Bool {
  @earlier_plan == if @plan == before.plan { before.earlier_plan } else { some(before.plan) }
}

spec fn Caper.is_ready(self) -> Bool { not @is_over() and not @plan.is_empty() }

pub fn Game.new(seed: u64) -> Game {
  Game {
    capers: [Caper.new(:breakout, seed), Caper.new(:lights_out, seed), Caper.new(:decoy, seed)],
  }
}

// Each job has its own luck, so that a night in one neither changes nor foretells that of another.
fn Caper.new(job: Job, seed: u64) -> Caper {
  Caper { job, luck: random.new(seed +% u64(Int(job))) }
}

fn Game.caper(self, job: Job) -> read Caper { @capers[Int(job)] }

pub fn Game.reply(edit self, line: Str) -> Text {
  @obey(line) catch refusal { prose.paragraph(refusal.reply) }
}

fn Game.obey(edit self, line: Str) -> Text {
  // A command that's refused changes nothing.
  claim if fails { identical(self, old self) }

  spec job = old @job
  spec was = (old self).caper(job)
  spec said = briefing.words_of(line)
  spec is_night = said.size == 1 and said[0] == "night"
  spec is_undo = said.size == 1 and said[0] == "undo"
  spec is_drill = said.size > 0 and said[0] is "drill" | "rehearse"

  // "drill" rehearses the plan as it stands, on the evening that it names, if any.
  claim if is_drill and said.size == 1 { succeeds == was.is_ready() }
  claim if is_drill and 1 <= said.size <= 2 and succeeds {
    @caper(job).has_run(:rehearsal) and @caper(job).plan == was.plan
  }

  claim if is_drill and said.size == 2 and succeeds {
    @caper(job).last_drill?.evening == Evening.from_name(said[1])
  }

  // "undo" always goes back to the orders as they were before they last changed.
  claim @caper(job).keeps_undo(was)
  claim if is_undo {
    succeeds == (was.earlier_plan is not none and not was.is_over())
  }

  claim if is_undo and succeeds { @caper(job).plan == was.earlier_plan }

  // Only "night" puts the eggs at risk.
  claim is_night or not @caper(job).is_over() or @caper(job).last_drill == was.last_drill

  // A plan that works in every rehearsal works on the night.
  claim if is_night { succeeds == was.is_ready() }
  claim if is_night and succeeds {
    @caper(job).has_run(:real_night) and @caper(job).plan == was.plan
  }

  claim if is_night and succeeds and works_in_every_rehearsal(was.plan, job) {
    @caper(job).has_all_out()
  }

  // Nothing that's done in one job changes another, and a job that's left stays just as it was.
  claim every other: Job {
    if other != job or @job != job { identical(@caper(other), (old self).caper(other)) }
  }

  // Only "job" changes job, and it takes just the numbers that there are.
  spec is_job = said.size > 0 and said[0] == "job"
  claim is_job or @job == job
  claim if is_job { succeeds == (said.size == 2 and said[1] is "1" | "2" | "3") }
  claim if is_job and succeeds {
    said.size == 2 and said[1] == @job.number and identical(@caper(job), was)
  }

  // A job is pulled off just by a real night with all six out, and stays so.
  claim @caper(job).is_pulled_off
    == (was.is_pulled_off or (is_night and succeeds and @caper(job).has_all_out()))

  words = briefing.words_of(line)
  edit caper = @capers[Int(@job)]
  match words[..] {
    [] => ""
    ["help"] => pages.help
    ["help", "orders"] => pages.orders_help(@job)
    ["map"] => pages.map(@job)
    ["crew"] => pages.crew()
    ["orders" | "plan"] => caper.listing(Egg.all)
    ["orders" | "plan", name] => caper.listing(briefing.eggs_named(name))
    ["jobs"] => @job_list()
    ["job" | "jobs", ..] => {
      @job = job_named(words)
      pages.job_introduction(@job)
    }
    ["night"] => {
      told = caper.escape()
      is_won = caper.drill_on_record().is_clean()
      if is_won and Job.all.first_where(each => not @caper(each).is_pulled_off) is some(next) {
        "{told}\n\n{pages.next_job(next)}"
      } else {
        told
      }
    }
    ["again"] => {
      if not caper.is_over() {
        fail Refusal { reply: "These six haven't had their \"night\" yet." }
      }

      caper.last_drill = none
      pages.fresh_carton
    }
    ["napkin"] => {
      caper.adopt(briefing.written_plan(pages.napkin(caper.job)))
      "{pages.napkin_preface}\n\n{caper.listing(Egg.all)}"
    }
    ["drill" | "rehearse"] => caper.rehearse(caper.evening)
    ["drill" | "rehearse", name] => caper.rehearse(evening_named(name))
    ["ask" | "question"] => fail Refusal { reply: "Ask whom? Try \"ask Meg\"." }
    ["ask" | "question", ..] => caper.question(words[1..])
    ["inquiry"] => findings.report(caper.drill_on_record())
    ["inquiry", ..] => {
      drill = caper.drill_on_record()
      findings.reconstruction(drill, beat_named(drill, words[1..]))
    }
    ["undo"] => {
      earlier = caper.earlier_plan else fail Refusal { reply: "There is nothing to take back." }
      caper.adopt(earlier)
      "\"As you were.\" The last change to the orders is taken back."
    }
    ["quit"] => {
      @has_quit = true
      "The lid of the carton closes. You were never here."
    }
    else => {
      amended = briefing.amend(caper.plan, line)
        else fail Refusal { reply: "Six blank faces. Type \"help\" to see what you can say." }
      caper.adopt(amended.plan)
      caper.listing(amended.eggs)
    }
  }
}

fn Game.job_list(self) -> Text {
  Job.all.map(job => pages.job_line(job, job == @job, @caper(job).is_pulled_off)).join("\n")
}

fn job_named(words: [Text]) -> Job {
  match words {
    ["job", number] if Job.all.first_where(job => job.number == number) is some(job) => job
    else => fail Refusal { reply: pages.job_choices }
  }
}

fn Caper.is_over(self) -> Bool { @last_drill is some(drill) and drill.occasion == :real_night }

fn Caper.adopt(edit self, take plan: Plan) {
  claim if fails { identical(self, old self) }
  claim succeeds == not (old self).is_over()
  claim if succeeds { @plan == old plan }
  claim @keeps_undo(old self)

  if @is_over() { fail Refusal { reply: pages.too_late } }
  if plan == @plan { return }
  @cleared.clear()
  @earlier_plan = replace(edit @plan, plan)
}

fn Caper.listing(self, eggs: [Egg]) -> Text { eggs.flat_map(egg => @plan.listing(egg)).join("\n") }

fn evening_named(name: Str) -> Evening {
  Evening.from_name(name)
    else fail Refusal { reply: "An evening can be ordinary, chilly or restless." }
}

fn Caper.check_ready(self) {
  if @is_over() { fail Refusal { reply: pages.too_late } }
  if @plan.is_empty() { fail Refusal { reply: pages.no_orders } }
}

fn Caper.rehearse(edit self, evening: Evening) -> Text {
  claim if fails { identical(self, old self) }
  claim succeeds == (old self).is_ready()
  claim if succeeds {
    @has_run(:rehearsal) and @last_drill?.evening == evening and @plan == old @plan
  }

  @check_ready()
  drill = Drill.run(@plan, @job, evening, :rehearsal)
  if drill.is_clean() { @cleared.push_unique(evening) }
  untried = Evening.all.filter(each => not @cleared.has(each))
  @evening = if drill.is_clean() and untried.first() is some(next) { next } else { evening }

  verdict = if not drill.is_clean() {
    "All six are counted back into the carton, whole. There will have to be an \"inquiry\"."
  } else if untried.is_empty() {
    "Clean again. This plan has worked on every kind of evening. Say \"night\" when you're ready."
  } else {
    "A clean run! All six are counted back into the carton, pleased with themselves. But will it "
      + "work on {@evening.title}? Say \"drill\" to find out."
  }

  told = tale.whole(drill, verdict)
  @last_drill = drill
  told
}

fn Caper.escape(edit self) -> Text {
  claim if fails { identical(self, old self) }
  claim succeeds == (old self).is_ready()
  claim if succeeds { @has_run(:real_night) and @plan == old @plan }
  claim if succeeds and works_in_every_rehearsal(@plan, @job) { @has_all_out() }
  claim @is_pulled_off == (old @is_pulled_off or (succeeds and @has_all_out()))

  @check_ready()
  drill = Drill.run(@plan, @job, Evening.all[@luck.below(Evening.all.size)], :real_night)
  proof {
    if works_in_rehearsal(@plan, @job, drill.evening) {
      what_works_once_works_again(Drill.run(@plan, @job, drill.evening, :rehearsal), drill)
    }
  }

  free = Egg.all.count(egg => drill.last_scene().is_free(egg))
  told = "{tale.whole(drill, pages.epilogue(@job, free))}\n\n{pages.afterward}"
  if drill.is_clean() { @is_pulled_off = true }
  @last_drill = drill
  told
}

fn Caper.drill_on_record(self) -> read Drill {
  @last_drill else fail Refusal { reply: "Nothing has gone wrong yet. Hold a \"drill\" first." }
}

fn Caper.question(self, words: [Text]) -> Text {
  drill = @drill_on_record()
  (eggs, topic) = briefing.split_names(words)
  if eggs.is_empty() {
    is_name_left_out = beat_number(topic) is not none
    fail if is_name_left_out {
      Refusal { reply: pages.questions }
    } else {
      briefing.no_such_egg(topic[0])
    }
  }

  beat: Size? = if topic.is_empty() { none } else { beat_named(drill, topic) }
  answers = eggs.map(egg => {
    if drill.last_scene().figure(egg).fate is :lost(_, _) {
      "{egg.title} is no longer in a position to help the inquiry."
    } else if beat is some(number) {
      testimony.close_up(drill, egg, number)
    } else {
      testimony.story(drill, egg)
    }
  })

  answers.join("\n\n")
}

// Reads "about beat 5" or "into beat 5", in which only the number is needed.
fn beat_number(words: [Text]) -> Int? {
  match words {
    [number] | ["about" | "into" | "beat", number] | ["about" | "into", "beat", number] =>
      number.to_int()
    else => none
  }
}

fn beat_named(drill: Drill, words: [Text]) -> Size {
  beat = beat_number(words) else fail Refusal { reply: pages.questions }
  if 1 <= beat < drill.frames.size { return beat }
  fail Refusal {
    reply: "The drill lasted {orders.beats(drill.frames.size - 1)}, and none is number \"{beat}\".",
  }
}
