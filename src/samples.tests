// Random declarations, mappings and feeds for the tests. They're made as text, so nothing here
// depends on the program's own idea of a schema.
import random { Rng }

// No mapping mentions a decoy, and its value is always `secret`.
pub type Node = text | number | comma_number | flag | decoy | record(List<Named>) | list(Node)

pub data Named { name: Text, node: Node }

pub const secret = "SECRET"

// Unless `fits_xml` is set, there's also what only JSON has: a list as the root, a list of lists,
// and null.
pub type Samples { rng: Rng, fits_xml: Bool, names: Size = 0 }

pub fn Samples.new(seed: u64, fits_xml: Bool = false) -> Samples {
  Samples { rng: random.new(seed), fits_xml }
}

pub fn Samples.below(edit self, count: Int) -> Int { @rng.below(count) }

fn Samples.pick(edit self, choices: [Text]) -> Text { choices[@below(choices.size)] }

pub fn Samples.new_name(edit self, prefix: Str) -> Text {
  @names += 1
  "{prefix}{@names}"
}

pub fn Samples.root(edit self) -> Node {
  match if @fits_xml { 0 } else { @below(8) } {
    0..=5 => @record(2)
    6 => :list(@record(2))
    else => :list(@node(2))
  }
}

// To JSON, the names of attributes and `#text` are just keys.
pub fn Samples.record(edit self, depth: Int) -> Node {
  count = if @below(2) == 0 { 0 } else { 1 + @below(2) }
  attributes = List.filled_by(count, _ => Named { name: @new_name("@f"), node: @scalar() })
  if count > 0 and @below(3) == 0 {
    return :record(attributes + [Named { name: "#text", node: @scalar() }])
  }

  :record(attributes + @members(depth))
}

pub fn Samples.members(edit self, depth: Int) -> List<Named> {
  List.filled_by(2 + @below(4), _ => Named { name: @new_name("f"), node: @node(depth) })
}

fn Samples.node(edit self, depth: Int) -> Node {
  match @below(if depth > 0 { 14 } else { 8 }) {
    0..=6 => @scalar()
    7 => :list(@scalar())
    8 => @record(depth - 1)
    9 if not @fits_xml => :list(:list(@node(depth - 1)))
    else => :list(@record(depth - 1))
  }
}

fn Samples.scalar(edit self) -> Node {
  match @below(7) {
    0 | 1 => :text
    2 | 3 => :number
    4 => :comma_number
    5 => :flag
    else => :decoy
  }
}

fn has_decoy(node: Node) -> Bool {
  match node {
    :list(item) => has_decoy(item)
    :record(members) => members.any(it => has_decoy(it.node))
    else => node is :decoy
  }
}

pub fn declaration(node: Node) -> Text {
  match node {
    :text | :decoy => "text"
    :number => "number"
    :comma_number => "comma_number"
    :flag => "flag"
    :list(item) => "[{declaration(item)}]"
    :record(members) => "\{{members.map(it => "{it.name}: {declaration(it.node)}").join(", ")}}"
  }
}

// Some data for a node. It has few distinct values, so that lookups often match.
pub type Data = scalar(Text) | record(List<(Text, Data)>) | list(List<Data>)

pub fn Samples.data(edit self, node: Node) -> Data {
  match node {
    :text => :scalar(@pick([`"a"`, `"b"`, `"ç"`]))
    :decoy => :scalar("\"{secret}\"")
    :number => :scalar(@pick(["0", "1", "2", "1.5", "-3"]))
    :comma_number => :scalar(@pick([`"1"`, `"2,00"`, `"1,5"`, `"-1.234,56"`]))
    :flag => :scalar(@pick(["true", "true", "false"]))
    :list(item) => :list(List.filled_by(@below(4), _ => @data_or_null(item)))
    :record(members) => :record(@member_data(members))
  }
}

fn Samples.data_or_null(edit self, node: Node) -> Data {
  if not @fits_xml and @below(12) == 0 { :scalar("null") } else { @data(node) }
}

// A quarter of the members are missing. In XML, an element with no text has an empty one instead.
pub fn Samples.member_data(edit self, members: [Named]) -> List<(Text, Data)> {
  members.filter_map(it => {
    can_be_missing = not (@fits_xml and it.name == "#text" and it.node is :text | :decoy)
    if can_be_missing and @below(4) == 0 { none } else { (copy it.name, @data_or_null(it.node)) }
  })
}

pub fn Data.json(self) -> Text {
  match self {
    :scalar(text) => text
    :list(items) => "[{items.map(item => item.json()).join(",")}]"
    :record(members) => "\{{members.map(((name, it)) => "\"{name}\":{it.json()}").join(",")}}"
  }
}

// Attributes come in the opposite of the declared order.
pub fn Data.xml(self, name: Str) -> Text {
  match self {
    :scalar(text) => "<{name}>{text.replace("\"", "")}</{name}>\n"
    :list(items) => items.map(item => item.xml(name)).join("")
    :record(members) => {
      var attributes = "", content = ""
      for (key, member) in members {
        text = member.json().replace("\"", "")
        if key.strip_prefix("@") is some(attribute) {
          attributes = " {attribute}='{text}'{attributes}"
        } else {
          content += if key == "#text" { text } else { member.xml(key) }
        }
      }

      "<{name}{attributes}{if content.is_empty() { "/>" } else { ">{content}</{name}>" }}\n"
    }
  }
}

// Returns the node and all that a path to it leads on to, named by their own paths.
pub fn reachable(path: Str, node: Node) -> List<Named> {
  match node {
    :decoy => []
    :comma_number => [Named { name: path, node: :number }]
    :record(members) =>
      [Named { name: path, node }] + members.flat_map(it => reachable("{path}.{it.name}", it.node))
    else => [Named { name: path, node }]
  }
}

// Favors the end of the list, which has the innermost loop's fields.
pub fn Samples.place(edit self, places: [Named]) -> Named? {
  places.get(places.size - 1 - @below(1 + @below(2 * places.size + 1)) % max(places.size, 1))
}

pub fn Samples.output(edit self, root: Node) -> Text {
  (scope, depth) = (reachable("feed", root), 1 + @below(4))
  if @below(4) > 0 { return @list(scope, depth) }
  "\{first: {@list(scope, depth)}, second: {@shape(scope, depth)}}"
}

pub fn Samples.shape(edit self, scope: [Named], depth: Int) -> Text {
  if @below(4) == 0 and @place(scope.filter(can_be_copied)) is some(it) { return it.name }
  match if depth <= 0 { 0 } else { @below(7) } {
    0 | 1 => @expr(scope, if @below(2) == 0 { :text } else { :number }, depth - 1)
    2 => {
      members = List.filled_by(@below(4), at => "k{at}: {@shape(scope, depth - 1)}")
      "\{{members.join(", ")}}"
    }
    3 => {
      condition = @expr(scope, :flag, depth - 1)
      "(if {condition} then {@shape(scope, depth - 1)} else {@list(scope, depth - 1)})"
    }
    else => @list(scope, depth)
  }
}

fn can_be_copied(place: Named) -> Bool {
  place.node is :record(_) | :list(_) and not has_decoy(place.node)
}

pub fn Samples.list(edit self, scope: [Named], depth: Int) -> Text {
  entries = List.filled_by(1 + @below(2), _ => {
    if @below(4) == 0 { return @shape(scope, depth - 1) }
    (header, inner) = @loop_header(scope, depth - 1) else return "null"
    "{header}: {@shape(inner, depth - 1)}"
  })

  "[{entries.join(", ")}]"
}

// Returns text such as `for a in xs if c for b in a.ys`, and the scope inside it.
fn Samples.loop_header(edit self, scope: [Named], depth: Int) -> (Text, List<Named>)? {
  some(Named { name: path, node: :list(item) }) =
    @place(scope.filter(it => it.node is :list(_))) else return none
  name = @new_name("x")
  inner = scope + reachable(name, item)
  var header = "for {name} in {path}"
  while @below(3) == 0 { header += " if {@expr(inner, :flag, depth - 1)}" }
  if depth > 0 and @below(4) == 0 and @loop_header(inner, depth - 1) is some((more, innermost)) {
    return ("{header} {more}", innermost)
  }

  (header, inner)
}

fn Samples.expr(edit self, scope: [Named], kind: Node, depth: Int) -> Text {
  match if depth < 0 { 0 } else { @below(8) } {
    0..=3 => @leaf(scope, kind)
    4 => {
      operator = @pick(if kind is :flag { ["and", "or", "??"] } else { ["+", "??"] })
      "({@expr(scope, kind, depth - 1)} {operator} {@expr(scope, kind, depth - 1)})"
    }
    5 => {
      condition = @expr(scope, :flag, depth - 1)
      "(if {condition} then {@expr(scope, kind, depth - 1)} else {@expr(scope, kind, depth - 1)})"
    }
    else => @summary(scope, kind, depth) else @leaf(scope, kind)
  }
}

fn Samples.leaf(edit self, scope: [Named], kind: Node) -> Text {
  if kind is :flag and @below(3) > 0 {
    compared: Node = if @below(3) == 0 { :text } else { :number }
    return "({@leaf(scope, compared)} {@pick(["==", "==", "!=", "<"])} {@leaf(scope, compared)})"
  }

  if @below(8) > 0 and @place(scope.filter(it => it.node == kind)) is some(it) { return it.name }
  if kind is :flag { "true" } else if kind is :text { `"a"` } else { "1" }
}

fn Samples.summary(edit self, scope: [Named], kind: Node, depth: Int) -> Text? {
  if @below(6) == 0 and @plain_summary(scope, kind) is some(summary) { return summary }
  (header, inner) = try @loop_header(scope, depth)
  name = @pick(match kind {
    :flag => ["any", "all", "first"]
    :text => ["join", "first", "last", "min"]
    else => ["count", "sum", "sum", "min", "max", "last"]
  })

  "{name}({header}: {@expr(inner, kind, depth - 1)}{if name == "join" { `, "/"` } else { "" }})"
}

// Returns a summary with no `for`. Counting a list doesn't use the decoys in it.
fn Samples.plain_summary(edit self, scope: [Named], kind: Node) -> Text? {
  if kind is :number and @below(2) == 0 {
    return "count({(try @place(scope.filter(it => it.node is :list(_)))).name})"
  }

  list = try @place(scope.filter(it => it.node is :list(item) and item == kind))
  "{if kind is :flag { "all" } else { "max" }}({list.name})"
}

// A check whose item is called `p`, and whose reasons are "r0", "r1" and so on.
pub data SampleCheck { list: Text, id: Text?, conditions: List<Text> }

pub fn Samples.check(edit self, list: Str, item: Node) -> SampleCheck {
  scope = reachable("p", item)

  // In XML, a `#text` that comes twice is just a longer text.
  ids = scope.filter(
    it => it.node is :text | :number | :flag and not (@fits_xml and it.name.ends_with("#text"))
  )
  SampleCheck {
    list,
    id: if @below(5) > 0 { @place(ids).map(it => copy it.name) } else { none },
    conditions: List.filled_by(@below(3), _ => @expr(scope, :flag, 2)),
  }
}

pub fn SampleCheck.text(self) -> Text {
  var text = "check p in {@list} \{ {@id.map(id => "id {id}") else ""}"
  for index, condition in @conditions { text += " require {condition} else \"r{index}\"" }
  text + " }"
}

// Now and then swaps two members, repeats one, or gives something the wrong type or shape.
pub fn Samples.spoiled(edit self, node: Node, data: Data) -> Data {
  if @below(25) == 0 {
    return if @below(2) == 0 { :scalar(`"x"`) } else { :record([("other", :scalar("1"))]) }
  }

  match (node, data) {
    (:list(item), :list(items)) => :list(items.map(it => @spoiled(item, it)))
    (:record(declared), :record(members)) => {
      var mixed = List<(Text, Data)>()
      for (name, member) in members {
        inner = declared.first_where(it => it.name == name)?.node else panic("it's declared")
        mixed.push((name, @spoiled(inner, member)))
        if @below(25) == 0 { mixed.push((name, @data_or_null(inner))) }
      }

      if mixed.size > 1 and @below(6) == 0 { mixed.swap(0, 1 + @below(mixed.size - 1)) }
      :record(mixed)
    }
    else => data
  }
}
