test "closing an item empties its own areas and no others" {
  var holding = Holding.new([0, 1, 1, 0], 2)
  holding.open_item(0)
  holding.set(0, :text("shop"))
  for sku in ["a", "b"] {
    holding.open_item(1)
    expect holding.cells[1] is :value(:missing) and holding.cells[2] is :value(:missing)
    holding.set(1, :text(sku))
    holding.add(2, :join("+"), :text(sku))
    holding.keep(3, [holding.cells[1], holding.cells[2]])
    holding.close_item(1)
  }

  expect holding.cells[0] is :value(:text("shop"))
  expect holding.cells[3] is :rows(rows)
    and rows.all is [_, [:value(:text("b")), :value(:text("b"))]]
}
