// Random declarations, mappings and feeds for the tests. They're made as text, so nothing here
// depends on the program's own idea of a schema.
import random { Rng }

// No mapping mentions a decoy, and its value is always `secret`.
pub type Node = text | number | flag | decoy | record(List<Named>) | list(Node)

pub data Named { name: Text, node: Node }

pub const secret = "SECRET"

pub type Samples { rng: Rng, names: Size = 0 }

pub fn Samples.new(seed: u64) -> Samples { Samples { rng: random.new(seed) } }

pub fn Samples.below(edit self, count: Int) -> Int { @rng.below(count) }

fn Samples.pick(edit self, choices: [Text]) -> Text { choices[@below(choices.size)] }

fn Samples.new_name(edit self, prefix: Str) -> Text {
  @names += 1
  "{prefix}{@names}"
}

pub fn Samples.members(edit self, depth: Int) -> List<Named> {
  List.filled_by(2 + @below(4), _ => Named { name: @new_name("f"), node: @node(depth) })
}

fn Samples.node(edit self, depth: Int) -> Node {
  match @below(if depth > 0 { 13 } else { 8 }) {
    0 | 1 => :text
    2 | 3 | 4 => :number
    5 => :flag
    6 => :decoy
    7 => :list(if @below(2) == 0 { :text } else { :number })
    8 => :record(@members(depth - 1))
    else => :list(:record(@members(depth - 1)))
  }
}

pub fn declaration(node: Node) -> Text {
  match node {
    :text | :decoy => "text"
    :number => "number"
    :flag => "flag"
    :list(item) => "[{declaration(item)}]"
    :record(members) => "\{{members.map(it => "{it.name}: {declaration(it.node)}").join(", ")}}"
  }
}

// Some data for a node. It has few distinct values, so that lookups often match.
pub type Data = scalar(Text) | record(List<(Text, Data)>) | list(List<Data>)

pub fn Samples.data(edit self, node: Node) -> Data {
  match node {
    :text => :scalar(@pick([`"a"`, `"b"`, `"ç"`]))
    :decoy => :scalar("\"{secret}\"")
    :number => :scalar(@pick(["0", "1", "2", "1.5", "-3"]))
    :flag => :scalar(@pick(["true", "true", "false"]))
    :list(item) => :list(List.filled_by(@below(4), _ => @data(item)))
    :record(members) => :record(@member_data(members))
  }
}

// A quarter of the members are missing.
pub fn Samples.member_data(edit self, members: [Named]) -> List<(Text, Data)> {
  members.filter_map(it => if @below(4) == 0 { none } else { (copy it.name, @data(it.node)) })
}

pub fn Data.json(self) -> Text {
  match self {
    :scalar(text) => text
    :list(items) => "[{items.map(item => item.json()).join(",")}]"
    :record(members) => "\{{members.map(((name, it)) => "\"{name}\":{it.json()}").join(",")}}"
  }
}

pub fn Data.xml(self, name: Str) -> Text {
  match self {
    :scalar(text) => "<{name}>{text.replace("\"", "")}</{name}>\n"
    :list(items) => items.map(item => item.xml(name)).join("")
    :record(members) => "<{name}>{members.map(((key, it)) => it.xml(key)).join("")}</{name}>\n"
  }
}

// Returns the scalars and lists that a path to this node leads on to, named by their own paths.
pub fn reachable(path: Str, node: Node) -> List<Named> {
  match node {
    :decoy => []
    :record(members) => members.flat_map(it => reachable("{path}.{it.name}", it.node))
    else => [Named { name: path, node }]
  }
}

// Favors the end of the list, which has the innermost loop's fields.
fn Samples.place(edit self, places: [Named]) -> Named? {
  places.get(places.size - 1 - @below(1 + @below(2 * places.size + 1)) % max(places.size, 1))
}

pub fn Samples.shape(edit self, scope: [Named], depth: Int) -> Text {
  match if depth <= 0 { 0 } else { @below(7) } {
    0 | 1 => @expr(scope, if @below(2) == 0 { :text } else { :number }, depth - 1)
    2 => {
      members = List.filled_by(@below(4), at => "k{at}: {@shape(scope, depth - 1)}")
      "\{{members.join(", ")}}"
    }
    3 => {
      condition = @expr(scope, :flag, depth - 1)
      "(if {condition} then {@shape(scope, depth - 1)} else {@list(scope, depth - 1)})"
    }
    else => @list(scope, depth)
  }
}

pub fn Samples.list(edit self, scope: [Named], depth: Int) -> Text {
  entries = List.filled_by(1 + @below(2), _ => {
    if @below(4) == 0 { return @shape(scope, depth - 1) }
    (header, inner) = @loop_header(scope, depth - 1) else return "null"
    "{header}: {@shape(inner, depth - 1)}"
  })

  "[{entries.join(", ")}]"
}

// Returns text such as `for a in xs if c for b in a.ys`, and the scope inside it.
fn Samples.loop_header(edit self, scope: [Named], depth: Int) -> (Text, List<Named>)? {
  some(Named { name: path, node: :list(item) }) =
    @place(scope.filter(it => it.node is :list(_))) else return none
  name = @new_name("x")
  inner = scope + reachable(name, item)
  var header = "for {name} in {path}"
  while @below(3) == 0 { header += " if {@expr(inner, :flag, depth - 1)}" }
  if depth > 0 and @below(4) == 0 and @loop_header(inner, depth - 1) is some((more, innermost)) {
    return ("{header} {more}", innermost)
  }

  (header, inner)
}

fn Samples.expr(edit self, scope: [Named], kind: Node, depth: Int) -> Text {
  match if depth < 0 { 0 } else { @below(8) } {
    0..=3 => @leaf(scope, kind)
    4 => {
      operator = @pick(if kind is :flag { ["and", "or", "??"] } else { ["+", "??"] })
      "({@expr(scope, kind, depth - 1)} {operator} {@expr(scope, kind, depth - 1)})"
    }
    5 => {
      condition = @expr(scope, :flag, depth - 1)
      "(if {condition} then {@expr(scope, kind, depth - 1)} else {@expr(scope, kind, depth - 1)})"
    }
    else => @summary(scope, kind, depth) else @leaf(scope, kind)
  }
}

fn Samples.leaf(edit self, scope: [Named], kind: Node) -> Text {
  if kind is :flag and @below(3) > 0 {
    compared: Node = if @below(3) == 0 { :text } else { :number }
    return "({@leaf(scope, compared)} {@pick(["==", "==", "!=", "<"])} {@leaf(scope, compared)})"
  }

  if @below(8) > 0 and @place(scope.filter(it => it.node == kind)) is some(it) { return it.name }
  if kind is :flag { "true" } else if kind is :text { `"a"` } else { "1" }
}

fn Samples.summary(edit self, scope: [Named], kind: Node, depth: Int) -> Text? {
  (header, inner) = try @loop_header(scope, depth)
  name = @pick(match kind {
    :flag => ["any", "all", "first"]
    :text => ["join", "first", "last", "min"]
    else => ["count", "sum", "sum", "min", "max", "last"]
  })

  "{name}({header}: {@expr(inner, kind, depth - 1)}{if name == "join" { `, "/"` } else { "" }})"
}
