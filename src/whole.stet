// What a mapping means: load the whole feed, and evaluate the output from the top down.
//
// This is the reference that the compiled handlers are checked against. Keep it plain, and don't
// share code with the compiler or the machine, or one slip would change both.
import ./event { Event }
import ./mapping { Check, Expr, Loop, Mapping, Shape }
import ./number { Number }
import ./schema { FieldId }
import ./totals
import ./value { Operation, Summary, Value }
import ./writer { Writer }

// One item of a list. The items of its own lists are positions in `Document.items`.
type Item { values: Map<FieldId, Value> = Map(), lists: Map<FieldId, List<Size>> = Map() }

// The first item is the root.
pub type Document { items: List<Item> = [], open: List<Size> = [] }

pub fn Document.new() -> Document { Document {} }

// The fields may come in any order.
pub fn Document.add(edit self, event: Event) {
  match event {
    :open(list) => {
      position = @items.size
      if @open.last() is some(parent) {
        @items[parent].lists.get_or_insert(list, []).push(position)
      }

      @items.push(Item {})
      @open.push(position)
    }
    :value(field, value) => @items[@open[@open.size - 1]].values[field] = value
    :close(_) => _ = @open.pop()
    :misfit(_, _) => panic("an item with a misfit is discarded")
  }
}

// Forgets the checked item that's open, with all that's inside it. Its list is one of the root's.
pub fn Document.discard(edit self, list: FieldId) {
  @items.truncate(@open[1])
  @open.truncate(1)
  _ = @items[0].lists.get_or_insert(list, []).pop()
}

type Tree = value(Value) | object(List<(Text, Tree)>) | list(List<Tree>)

// `current` has the item that each variable stands for.
type Evaluation { mapping: read Mapping, document: read Document, current: List<Size> }

pub fn write(mapping: Mapping, document: Document, edit writer: Writer) {
  var evaluation = Evaluation { mapping, document, current: List.filled(mapping.variables.size, 0) }
  for tree in evaluation.entries(mapping.output) { write_tree(tree, edit writer) }
}

// Returns the requirements that aren't met by the item that's open.
pub fn unmet(mapping: Mapping, document: Document, check: Check) -> List<Size> {
  var evaluation = Evaluation { mapping, document, current: List.filled(mapping.variables.size, 0) }
  evaluation.current[Int(check.variable)] = document.open[1]
  var failed = List<Size>()
  for index, requirement in check.requirements {
    if not requirement.conditions.all(it => evaluation.value(it).is_true()) { failed.push(index) }
  }

  failed
}

fn Evaluation.entries(edit self, shape: Shape) -> List<Tree> {
  match shape {
    :value(expr) => [:value(@value(expr))]
    :object(members) => [:object(members.map(member => (member.key, @entries(member.shape)[0])))]
    :list(entries) => [:list(entries.flat_map(entry => @entries(entry)))]
    :choice(condition, yes, no) => @entries(if @value(condition).is_true() { yes } else { no })
    :each(each) => @loop_entries(each)
  }
}

fn Evaluation.loop_entries(edit self, each: Loop) -> List<Tree> {
  source = @mapping.source(each.variable)
  parent = @current[Int(source.variable)]
  positions = copy (@document.items[parent].lists.get(source.field) else return [])
  var entries = List<Tree>()
  for position in positions {
    @current[Int(each.variable)] = position
    if each.filters.all(filter => @value(filter).is_true()) { entries.append(@entries(each.body)) }
  }

  entries
}

fn Evaluation.value(edit self, expr: Expr) -> Value {
  match expr {
    :constant(value) => value
    :field(place) =>
      @document.items[@current[Int(place.variable)]].values.get(place.field) else :missing
    :call(operation, arguments) => operation.apply(arguments.map(argument => @value(argument)))
    :summary(summary, each) => summarize(summary, @loop_entries(each).map(as_value))
  }
}

fn as_value(tree: Tree) -> Value {
  :value(value) = tree else panic("a summary's entries are scalars")
  value
}

fn summarize(summary: Summary, entries: [Value]) -> Value {
  // Taking the entries one at a time, as the handlers do, gives the same answer.
  claim if totals.running(summary, entries) is some(total) {
    result == totals.finished(summary, total)
  }

  present = entries.filter(entry => entry is not :missing)
  proof totals.describe(summary, entries)
  match summary {
    :count => {
      count = Number.from_int(entries.size)
      proof {
        if totals.running(summary, entries) is some(total)
            and totals.finished(summary, total) is :number(other) {
          count.whole_is_unique(other, entries.size)
        }
      }

      :number(count)
    }
    :sum => {
      var sum = Value.number(Number.from_int(0))
      for done, entry in present {
        invariant if totals.running(:sum, present[..done]) is some(total) {
          sum == totals.finished(:sum, total)
        }

        sum = Operation.plus.apply([sum, entry])
      }

      sum
    }
    :min => extreme(present, :less)
    :max => extreme(present, :greater)
    :first => present.first() else :missing
    :last => present.last() else :missing
    :any => :flag(entries.any(entry => entry.is_true()))
    :all => :flag(entries.all(entry => entry.is_true()))
    :join(separator) => {
      texts = entries.filter_map(entry => if entry is :text(text) { copy text } else { none })
      :text(texts.join(separator))
    }
  }
}

fn extreme(values: [Value], beats: Operation) -> Value {
  proved require beats is :less | :greater and every value in values { value is not :missing }
  spec summary = if beats == :less { Summary.min } else { Summary.max }
  claim if totals.running(summary, values) is some(total) { result == total }

  var best = values.first() else return :missing
  for done, value in values {
    invariant if done == 0 {
      best == values[0]
    } else if totals.running(summary, values[..done]) is some(total) {
      best == total
    } else {
      true
    }

    if beats.apply([value, copy best]).is_true() { best = value }
  }

  best
}

fn write_tree(tree: Tree, edit writer: Writer) {
  match tree {
    :value(value) => writer.put_value(value)
    :object(members) => {
      writer.put(:open_object)
      for (key, member) in members {
        writer.put(:key(key))
        write_tree(member, edit writer)
      }

      writer.put(:close_object)
    }
    :list(entries) => {
      writer.put(:open_list)
      for entry in entries { write_tree(entry, edit writer) }
      writer.put(:close_list)
    }
  }
}
