import ./parser

const shop = FieldId(2)
const items = FieldId(3)
const sku = FieldId(5)
const price = FieldId(6)
const currency = FieldId(7)

// Runs handlers that each write their own name and value, and returns what they wrote.
fn handlers_run(events: [Event]) -> Text {
  parsed = parser.parse(
    `feed json { shop: text, items: [{ sku: text, price: text }], currency: text } output []`
  )
  declared = parsed.schema
  handlers = List.filled_by(declared.timeline.size, point => {
    name = Code.constant(:text(declared.describe(point) + " "))
    var statements: List<Statement> = [
      :write(:call(:plus, [name, :call(:otherwise, [:current, :constant(:text("-"))])])),
    ]
    statements
  })

  compiled = Program { areas: [], handlers }
  var machine = Machine.new(parsed, compiled, :compact), output = ""
  for event in [Event.open(schema.document)] + events + [Event.close(schema.document)] {
    machine.handle(declared, compiled, event, bytes => output.add(bytes.utf8_lossy()))
  }

  output.replace("\"", "").replace(" -", "")
}

test "the handlers of missing fields and lists run too, in the declared order" {
  expect handlers_run([]) == "open feed,value shop,close items,value currency,close feed"
  expect handlers_run([
    :open(items),
    :value(sku, :text("a")),
    :close(items),
    :open(items),
    :value(price, :text("2")),
    :close(items),
  ])
    == "open feed,value shop,"
      + "open items[],value items[].sku a,value items[].price,close items[],"
      + "open items[],value items[].sku,value items[].price 2,close items[],"
      + "close items,value currency,close feed"
}

test "a field that comes after its place is refused" {
  expect handlers_run([
    :open(items),
    :value(price, :missing),
    :value(sku, :missing),
  ]) fails OutOfOrder { late: sku, after: price }
  expect handlers_run([:open(items), :close(items), :value(shop, :missing)]) fails OutOfOrder {
    late: shop,
    after: items,
  }

  expect handlers_run([:value(currency, :missing), :open(items)]) fails OutOfOrder {
    late: items,
    after: currency,
  }
}
