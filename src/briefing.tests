test "an order goes to the eggs before the colon, just as it was said" (
  first: Egg,
  others: List<Egg>,
  order: Order,
) {
  if parser.objection(order) is not none { return }
  named = others + [first]
  before = written_plan("everybody: knock")
  amended = amend(before, "{named.map(egg => egg.title).join(", ")}: {order.text()}")
    else panic("that is an order")

  for egg in Egg.all {
    added: List<Order> = if named.has(egg) { [order] } else { [] }
    expect amended.plan.part(egg) == before.part(egg) + added
    expect amended.eggs.has(egg) == named.has(egg)
  }
}

test "a name after the colon is never taken for a listener" {
  opening = each("Meg:", "tell Meg:", "Meg and Pickle:", "amend Meg 1:", "insert Meg 1:")
  name = each("Dippy", "Meg", "and Dippy", "Dippy:", "Dippy,", "everybody")
  expect amend(written_plan("Meg: hum"), "{opening} {name} whistle") fails Refusal { .. }
}
