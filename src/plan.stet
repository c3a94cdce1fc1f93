// Every egg's orders, and the ways that the player can change them.
import ./crew { Egg, crew_size }
import ./orders { Order }
import ./prose

pub type Plan { parts: [List<Order>; crew_size] }

pub fn Plan.new() -> Plan { Plan { parts: [[], [], [], [], [], []] } }

// Returns an egg's orders, in the sequence in which it carries them out.
pub fn Plan.part(self, egg: Egg) -> [Order] { @parts[Int(egg)] }

pub fn Plan.is_empty(self) -> Bool { @parts.all(part => part.is_empty()) }

// Puts `orders` in place of those from index `from` up to `to`.
pub fn Plan.splice(edit self, egg: Egg, from: Size, to: Size, orders: [Order]) {
  require from <= to <= @part(egg).size

  claim @part(egg) == (old self).part(egg)[..from] + orders + (old self).part(egg)[to..]
  claim every other: Egg {
    if other != egg { @part(other) == (old self).part(other) }
  }

  edit part = @parts[Int(egg)]
  rest = part.split_off(to)
  part.truncate(from)
  part.extend(orders)
  part.append(rest)
}

pub fn Plan.listing(self, egg: Egg) -> List<Text> {
  if @part(egg).is_empty() { return ["{egg.title} has no orders."] }
  var lines: List<Text> = ["{egg.title}:"]
  for index, order in @part(egg) { lines.push(prose.numbered(index + 1, "{order.text()}.")) }
  lines
}
