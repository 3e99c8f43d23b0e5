// Turns a replay's filters into a lookup, so that each product needn't go through every category.
//
// A filter such as `c.id == p.category` gives a *key*: the held rows are indexed by `c.id`, and the
// replay runs over just those that the index has for `p.category`.
//
// A key may also come from after a later `for`, as in `for p in products for v in p.variants if
// v.sku == e.sku`. There it finds the products, and the inner loop's own lookup finds the variants.
part of compiler

// A filter that says `own == wanted`, either way round.
data KeyFilter { own: Place, wanted: Expr }

// The way through a row, and the rows inside it, to each key. Each step is as in `KeyStep`.
type LookupStep = key(Key) | rows(column: Size) | present(column: Size)

// The index is filled by `path` and searched by `keys`, so both are read from the one list of
// steps.
data Lookup { steps: List<LookupStep> }

fn Lookup.path(self) -> List<KeyStep> {
  @steps.map(step => match step {
    :key(key) => KeyStep.key(key.column)
    :rows(column) => :rows(column)
    :present(column) => :present(column)
  })
}

fn Lookup.keys(self) -> List<Key> {
  @steps.filter_map(step => if step is :key(key) { copy key } else { none })
}

// Adds the keys that this loop's filters give, and those of each `for` that follows it. `earlier`
// has the variables of the `for`s before it, starting with the one that's being replayed.
fn Compiler.add_keys(
  edit self,
  each: Loop,
  earlier: [Variable],
  edit keys: List<Key>,
  site: Site,
  edit block: List<Statement>,
) {
  proved require can_write(@mapping, :each(each), site.point)

  variables = earlier + [each.variable]
  for filter in each.filters {
    KeyFilter { own, wanted } = @as_key_filter(filter, variables) else continue
    if @is_early(filter, own.variable) or not @is_on_one_path(own.variable, keys) { continue }
    keys.push(Key {
      variable: own.variable,
      column: @column(own.variable, @hold(own.field)),
      wanted: @code(wanted, site, edit block),
    })
  }

  if each.body is :each(next) { @add_keys(next, variables, edit keys, site, edit block) }
}

// Takes the variables of the replay and of each later `for` up to the filter. One side of the `==`
// has to be a field within the replayed item, and the other the same throughout those loops.
fn Compiler.as_key_filter(self, filter: Expr, variables: [Variable]) -> KeyFilter? {
  :call(:equal, [left, right]) = filter else return none
  if left is :field(own) and @can_index(own, right, variables) {
    return KeyFilter { own, wanted: right }
  }

  if right is :field(own) and @can_index(own, left, variables) {
    return KeyFilter { own, wanted: left }
  }

  none
}

fn Compiler.can_index(self, own: Place, wanted: Expr, variables: [Variable]) -> Bool {
  @encloses(variables[0], own.variable)
    and not @mapping.places_in(wanted).any(place => variables.has(place.variable))
}

// Keys in two lists side by side would need an entry in the index for each pair of items.
fn Compiler.is_on_one_path(self, variable: Variable, keys: [Key]) -> Bool {
  keys.all(key => @encloses(key.variable, variable) or @encloses(variable, key.variable))
}

// Call this once the loop's body has been compiled, since that decides what columns the rows have.
fn Compiler.lookup(self, each: Loop, keys: [Key], sink: Sink) -> Lookup {
  if keys.is_empty() { return Lookup { steps: [] } }
  Lookup { steps: @steps_past_missing(each, sink) + @steps_to_keys(each.variable, keys) }
}

// `first` passes over missing entries, and would have to again each time that it's looked up. So
// its index leaves out the rows that lack a field which every entry needs.
fn Compiler.steps_past_missing(self, each: Loop, sink: Sink) -> List<LookupStep> {
  if sink is not :total(_, :first) { return [] }
  var steps = List<LookupStep>()
  for column, area in @columns[each.variable] {
    if @program.areas[area].purpose is :field(field)
        and each.body.needs(Place { variable: each.variable, field }) {
      steps.push(:present(column))
    }
  }

  steps
}

// Takes the keys in one of the variable's rows, and then goes on to the rows that have the rest.
fn Compiler.steps_to_keys(self, variable: Variable, keys: [Key]) -> List<LookupStep> {
  steps = keys.filter(key => key.variable == variable).map(key => LookupStep.key(key))
  inner_keys = keys.filter(key => key.variable != variable)
  inner = inner_keys.first()?.variable else return steps
  for column, area in @columns[variable] {
    if @program.areas[area].purpose is :rows(held) and @encloses(held.variable, inner) {
      return steps + [:rows(column)] + @steps_to_keys(held.variable, inner_keys)
    }
  }

  panic("a replay's rows hold those of the lists inside it")
}
