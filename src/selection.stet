// The fields that a reader reports. It passes over all others, whether they're declared or not.
import ./event { Event }
import ./input { Input }
import ./mapping { Mapping }
import ./number { Number }
import ./schema { FieldId, Scalar, Schema }
import ./value { Value }

pub type Selection {
  pub readonly schema: Schema,
  pub readonly longest_name: Size,
  used: SideTable<FieldId, Bool>,
  members: SideTable<FieldId, Map<List<u8>, FieldId>>,
  uses_non_ascii_name: SideTable<FieldId, Bool>,  // among a record's own members
  uses_element: SideTable<FieldId, Bool>,         // likewise, in XML
  is_checked: SideTable<FieldId, Bool>,           // whether it's in an item of a checked list
  has_arrived: SideTable<FieldId, Bool>,          // in the record that's being read
  pub readonly mapping: ProofOnly<Mapping>,
}
  claim identical(@schema, @mapping.schema) and @used.items.size == @schema.fields.size
  claim every index in 0..@schema.fields.size { @mapping.is_marked_right(@used.items, index) }

pub fn Selection.new(mapping: Mapping) -> Selection {
  claim identical(result.mapping, mapping)

  fields = mapping.schema.fields
  members = SideTable<FieldId, Map<List<u8>, FieldId>>.filled_by(fields, field => {
    :record(declared) = field.form else return Map()
    Map.of(declared, id => (copy mapping.schema.fields[id].name.bytes, id))
  })

  used = mapping.used_fields()
  uses_non_ascii_name = SideTable<FieldId, Bool>.filled_by(
    members.items,
    named => named.any((name, member) => used[member] and not name.is_ascii()),
  )

  uses_element = SideTable<FieldId, Bool>.filled_by(
    members.items,
    named => named.any((name, member) => used[member] and is_element_name(name)),
  )

  Selection {
    schema: mapping.schema,
    longest_name: fields.map(field => field.name.size).max() else panic("a schema has a root"),
    used,
    members,
    uses_non_ascii_name,
    uses_element,
    is_checked: SideTable<FieldId, Bool>.filled_by(
      fields,
      field => is_in_check(mapping, field.scope),
    ),
    has_arrived: SideTable.filled(fields, false),
    mapping: proof_only(mapping),
  }
}

fn is_element_name(name: [u8]) -> Bool { not name.starts_with("@") and name != "#text".bytes }

fn is_in_check(mapping: Mapping, scope: FieldId) -> Bool {
  scope != schema.document
    and (mapping.check_of(scope) is not none
      or is_in_check(mapping, mapping.schema.fields[scope].scope))
}

pub fn Selection.is_used(self, field: FieldId) -> Bool { @used[field] }

// Whether this is a scalar that the mapping's output or one of its checks reads.
pub spec fn Selection.is_mentioned(self, field: FieldId) -> Bool {
  @schema.fields.get(Int(field))?.form is some(:scalar(_)) and @mapping.mentions(Int(field))
}

// Returns none unless the record has a member of that name which the mapping uses.
pub fn Selection.member(self, record: FieldId, name: [u8]) -> FieldId? {
  claim if result is some(member) { @is_used(member) }

  member = try @members[record].get(name)
  if @used[member] { member } else { none }
}

pub fn Selection.uses_non_ascii_name_in(self, record: FieldId) -> Bool {
  @uses_non_ascii_name[record]
}

// Whether the mapping uses a member of this XML record other than its attributes and its text.
pub fn Selection.uses_element_of(self, record: FieldId) -> Bool { @uses_element[record] }

// Call this before the root, and before each item of a list. `arrive` does it for a member.
pub fn Selection.begin_record(edit self, record: FieldId) {
  for _, member in @members[record] { @has_arrived[member] = false }
}

// Refuses the feed, unless the field is in a checked item. There the reader has to emit the result
// and go on, since the item's id may be still to come.
pub fn Selection.misfit_with_message(self, field: FieldId, message: Str, input: Input) -> Event {
  if not @is_checked[field] { fail input.error(message) }
  :misfit(field, message)
}

// The message is the field's path and then the complaint, as in "products[].sku comes twice".
pub fn Selection.misfit(self, field: FieldId, complaint: Str, input: Input) -> Event {
  @misfit_with_message(field, "{@schema.fields[field].path} {complaint}", input)
}

// For a field whose value doesn't start as `form` would, as in "expected a list for products".
pub fn Selection.wrong_form(self, field: FieldId, form: Str, edit input: Input) -> Event {
  message = input.expectation("{form} for {@schema.fields[field].path}")
  @misfit_with_message(field, message, input)
}

// A member that has already come in this record is a misfit, since either one could be the right
// one. Returns whether to read it. A second record is read as more of the first, for an id's sake.
pub fn Selection.arrive<E>(
  edit self,
  member: FieldId,
  input: Input,
  emit: fn(Event) fails E,
) -> Bool {
  if @has_arrived[member] {
    emit(@misfit(member, "comes twice", input))
    return @schema.fields[member].form is :record(_)
  }

  @has_arrived[member] = true
  @begin_record(member)
  true
}

// Reads a field's text as the type that was declared for it.
pub fn Selection.read(
  self,
  field: FieldId,
  scalar: Scalar,
  take text: Text,
  input: Input,
) -> Event {
  // Every value that a reader reports is made here, so a field that the mapping doesn't mention
  // never becomes one.
  proved require @is_used(field) and @is_mentioned(field)

  if scalar == :text { return :value(field, :text(text)) }
  if parse_scalar(scalar, text.trim()) is some(value) { return :value(field, value) }
  @misfit(field, "should be {scalar.expected}", input)
}

fn parse_scalar(scalar: Scalar, text: Str) -> Value? {
  match (scalar, text) {
    (:text, _) => Value.text(text)
    (_, "") => Value.missing
    (:number, _) => Value.number(try Number.parse(text))
    (:comma_number, _) => Value.number(try Number.parse_with_comma(text))
    (:flag, "true" | "1") => Value.flag(true)
    (:flag, "false" | "0") => Value.flag(false)
    (:flag, _) => none
  }
}
