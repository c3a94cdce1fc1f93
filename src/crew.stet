// The six eggs.

pub table Egg | title: Str | about: Str {
  benedict    | "Benedict" | "The brains. Has never been wrong, by his own count."
  florence    | "Florence" | "Free-range. Has seen the outside and won't stop mentioning it."
  scotch      | "Scotch"   | "Hard-boiled. The only one who can take the drop without the towel."
  meg         | "Meg"      | "A professional. Three cartons, no convictions."
  pickle      | "Pickle"   | "Has been inside a long time, and it has soured him."
  dippy       | "Dippy"    | "Soft in the middle. Very keen."
}

pub const crew_size = 6

// Returns the rest of the crew.
pub fn Egg.others(self) -> List<Egg> { Egg.all.filter(egg => egg != self) }

expect Egg.all.size == crew_size
expect Egg.meg.others() == [:benedict, :florence, :scotch, :pickle, :dippy]
