// Reads an XML feed as events. A field is a child element, `@name` is an attribute, and `#text` is
// the text of an element that has attributes. A list is an element that repeats.
import ./event { Event }
import ./schema { FieldId, Scalar }
import ./selection { Selection }
import ./xml { BadText, Gap, Tag, Xml }

pub fn read<E>(edit xml: Xml, edit selection: Selection, root_name: Str, emit: fn(Event) fails E) {
  read_document(edit xml, edit selection, root_name, emit) catch BadText(bad) {
    fail xml.input.error(bad.message)
  }
}

fn read_document<E>(
  edit xml: Xml,
  edit selection: Selection,
  root_name: Str,
  emit: fn(Event) fails E,
) {
  is_utf8 = xml.input.pass_byte_order_mark()
  if xml.next_outer_tag(is_encoding_known: is_utf8) != :start(root_name) {
    fail xml.input.error("expected <{root_name}>")
  }

  emit(:open(schema.document))
  selection.begin_record(schema.root)
  read_element(edit xml, edit selection, schema.root, root_name, emit)
  if xml.next_outer_tag(is_encoding_known: true) != :end_of_feed {
    fail xml.input.error("expected the end of the feed")
  }

  emit(:close(schema.document))
}

// Starts after the element's name, as the other functions here do.
fn read_element<E>(
  edit xml: Xml,
  edit selection: Selection,
  field: FieldId,
  name: Str,
  emit: fn(Event) fails E,
) {
  if not selection.is_used(field) { return pass_element(edit xml, name) }
  match selection.schema.fields[field].form {
    :scalar(_) => {
      is_empty = pass_attributes(edit xml)
      emit(read_text(edit xml, selection, field, name, is_empty))
    }
    :list(item) => {
      emit(:open(field))
      selection.begin_record(item)
      read_element(edit xml, edit selection, item, name, emit)
      emit(:close(field))
    }
    :record(_) => read_record(edit xml, edit selection, field, name, emit)
  }
}

fn read_record<E>(
  edit xml: Xml,
  edit selection: Selection,
  record: FieldId,
  name: Str,
  emit: fn(Event) fails E,
) {
  is_empty = read_attributes(edit xml, edit selection, record, emit)
  if selection.member(record, "#text") is some(field) and selection.arrive(field, xml.input, emit) {
    return emit(read_text(edit xml, selection, field, name, is_empty))
  }

  if is_empty { return }
  if not selection.uses_element_of(record) { return pass_content(edit xml, name) }
  read_children(edit xml, edit selection, record, name, emit)
}

// Starts after the start tag of a record of which some element is used.
fn read_children<E>(
  edit xml: Xml,
  edit selection: Selection,
  record: FieldId,
  name: Str,
  emit: fn(Event) fails E,
) {
  var has_child = false
  loop {
    (gap, tag) = xml.survey_to_tag()
    next = child_name(edit xml, name, tag)
    if next is not none { has_child = true }
    if gap_complaint(gap, name, has_child) is some(complaint) {
      emit(selection.misfit(record, complaint, xml.input))
    }

    child = next else return
    if selection.member(record, child) is some(member)
        and (selection.schema.fields[member].form is :list(_)
          or selection.arrive(member, xml.input, emit)) {
      read_element(edit xml, edit selection, member, child, emit)
    } else {
      pass_element(edit xml, child)
    }
  }
}

// Says how the gap may be in the place of a record's elements. An entity may stand for some, and
// text with no child beside it was sent instead of them.
inline fn gap_complaint(gap: Gap, name: Str, has_child: Bool) -> Text? {
  match gap {
    :entity => "has an entity in it, and entities aren't expanded"
    :text if not has_child => "should have elements, but <{name}> has only text"
    :text | :blanks => none
  }
}

// XML gives attributes no order, so their values are reported in the declared one, after any
// misfits. Returns whether the tag is an empty element's.
fn read_attributes<E>(
  edit xml: Xml,
  edit selection: Selection,
  record: FieldId,
  emit: fn(Event) fails E,
) -> Bool {
  var values = List<(FieldId, Event)>()
  loop {
    match xml.next_attribute() {
      :name(name) => {
        if selection.member(record, "@{name}") is some(field)
            and selection.arrive(field, xml.input, emit) {
          event = read_attribute(edit xml, selection, field)
          if event is :misfit(_, _) { emit(event) } else { values.push((field, event)) }
        } else {
          xml.pass_attribute_value()
        }
      }
      :end_of_tag(is_empty) => {
        values.sort_by(((field, _)) => field)
        for (_, event) in values { emit(event) }
        return is_empty
      }
    }
  }
}

fn read_attribute(edit xml: Xml, selection: Selection, field: FieldId) -> Event {
  proved require selection.is_used(field)

  text = xml.attribute_value() catch BadText(bad) {
    misfit = selection.misfit_with_message(field, bad.message, xml.input)
    xml.pass_rest_of_value()
    return misfit
  }

  selection.read(field, scalar_of(selection, field), text, xml.input)
}

// Starts after the start tag.
fn read_text(
  edit xml: Xml,
  selection: Selection,
  field: FieldId,
  name: Str,
  is_empty: Bool,
) -> Event {
  proved require selection.is_used(field)

  if is_empty {
    return selection.read(field, scalar_of(selection, field), "", xml.input)
  }

  (text, tag) = xml.read_to_tag() catch BadText(bad) {
    misfit = selection.misfit_with_message(field, bad.message, xml.input)
    pass_content(edit xml, name)
    return misfit
  }

  if child_name(edit xml, name, tag) is some(child) {
    misfit = selection.misfit(field, "should be plain text, but has <{child}> in it", xml.input)
    pass_element(edit xml, child)
    pass_content(edit xml, name)
    return misfit
  }

  selection.read(field, scalar_of(selection, field), text.trim(), xml.input)
}

fn scalar_of(selection: Selection, field: FieldId) -> Scalar {
  claim if selection.is_used(field) { selection.is_mentioned(field) }

  :scalar(scalar) =
    selection.schema.fields[field].form else panic("an attribute or #text is a scalar")
  scalar
}

// Takes the tag that's just been reached in the parent. Returns none if it's the parent's end tag.
inline fn child_name(edit xml: Xml, parent: Str, take tag: Tag) -> Text? {
  match take tag {
    :start(child) => child
    :end(name) if name == parent => none
    :end(name) => fail xml.input.error("expected </{parent}>, and not </{name}>")
    :end_of_feed => fail xml.input.expected("</{parent}>")
  }
}

fn pass_element(edit xml: Xml, name: Str) {
  if not pass_attributes(edit xml) { pass_content(edit xml, name) }
}

// Passes the rest of an element's content, and its end tag. The feed chooses the depth here, so
// this doesn't recurse.
fn pass_content(edit xml: Xml, name: Str) {
  var inside = List<Text>()
  loop {
    tag = xml.pass_to_tag()
    match child_name(edit xml, inside.last() else name, tag) {
      some(child) => if not pass_attributes(edit xml) { inside.push(child) }
      none => if inside.pop() is none { return }
    }
  }
}

// Returns whether the tag is an empty element's.
fn pass_attributes(edit xml: Xml) -> Bool {
  loop {
    match xml.next_attribute() {
      :name(_) => xml.pass_attribute_value()
      :end_of_tag(is_empty) => return is_empty
    }
  }
}
