// The six eggs.

pub table Egg | title: Str | about: Str {
  benedict    | "Benedict" | "The brains. Has never been wrong, by his own count."
  florence    | "Florence" | "Free-range. Has seen the outside and won't stop mentioning it."
  scotch      | "Scotch"   | "Hard-boiled. The only one who can take the drop without the towel."
  meg         | "Meg"      | "A professional. Three cartons, no convictions."
  pickle      | "Pickle"   | "Has been inside a long time, and it has soured him."
  dippy       | "Dippy"    | "Soft in the middle. Very keen."
}

pub const crew_size = 6

// Returns a value for each egg, to be looked up by `Int(egg)`.
pub fn per_egg<T>(value: fn(Egg) -> T) -> [T; crew_size] {
  [value(:benedict), value(:florence), value(:scotch), value(:meg), value(:pickle), value(:dippy)]
}

// Returns the rest of the crew.
pub fn Egg.others(self) -> List<Egg> { Egg.all.filter(egg => egg != self) }

expect per_egg(egg => egg)[..] == Egg.all[..]
expect Egg.meg.others() == [:benedict, :florence, :scotch, :pickle, :dippy]
