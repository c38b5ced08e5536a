// The fields that a translator gives a layer, and the values that notes give them.
import error
import json { Json }
import unicode
import ./names

pub type Kind = text | integer | boolean | choice

pub data Field { name: Text, kind: Kind, required: Bool = false, choices: List<Text> = [] }
pub Field is Json { kind as "type" }

// Returns the form in which to store a layer's fields. It fails with 400 if they make no sense.
pub fn checked(sent: [Field]) -> List<Field> {
  error.check(sent.size <= 30, "a layer can have at most 30 fields", code: "bad_field")
  var fields = List<Field>()
  for at, field in sent {
    name = names.checked(field.name, "fields[{at}].name")
    if fields.any(earlier => earlier.name == name) {
      fail bad_field("fields[{at}].name", "is the name of an earlier field")
    }

    if (field.kind is :choice) == field.choices.is_empty() {
      fail bad_field("fields[{at}].choices", "are needed for a choice, and only for a choice")
    }

    choices = field.choices.map(choice => unicode.nfc(choice))
    if choices.size > 200 or choices.any(choice => not 1 <= choice.char_count() <= 60) {
      fail bad_field("fields[{at}].choices", "can be at most 200, of 1 to 60 characters each")
    }

    fields.push(Field { ..field, name, choices })
  }

  fields
}

fn bad_field(path: Str, take reason: error.Sentence) -> error.Error {
  error.with_field(error.bad_request(reason, code: "bad_field"), path)
}

// A choice's value is a text.
pub type Value = text(Text) | integer(Int) | boolean(Bool)
pub Value is Json { tag = :untagged }

// Returns the form in which to store or search for values, which is NFC.
pub fn normalized(sent: Map<Text, Value>) -> Map<Text, Value> {
  var values = Map<Text, Value>(), bytes = 0
  for sent_name, value in sent {
    name = unicode.nfc(sent_name)
    if values.has(name) { fail bad_field("fields.{name}", "is given twice") }
    values[name] = if value is :text(text) { :text(unicode.nfc(text)) } else { value }
    if values[name] is :text(text) { bytes += text.size }
  }

  if bytes > 4000 {
    fail bad_field("fields", "can hold at most 4,000 bytes of text in all")
  }

  values
}

pub fn Field.accepts(self, value: Value) -> Bool {
  match value {
    :text(text) => @kind is :text or (@kind is :choice and @choices.has(text))
    :integer(_) => @kind is :integer
    :boolean(_) => @kind is :boolean
  }
}

// Rule 5, for one note: each required field is there, and each value is of its field's type.
pub spec fn fit(fields: [Field], values: Map<Text, Value>) -> Bool {
  (every field in fields {
    if field.required { values.has(field.name) }
  })
    and every name, value in values {
      any field in fields { field.name == name and is_of_type(value, field) }
    }
}

spec fn is_of_type(value: Value, field: Field) -> Bool {
  match field.kind {
    :text => value is :text(_)
    :integer => value is :integer(_)
    :boolean => value is :boolean(_)
    :choice => value is :text(choice) and field.choices.has(choice)
  }
}

// Returns the name of a field that's missing, unknown or given a value that it doesn't accept.
pub fn misfit(fields: [Field], values: Map<Text, Value>) -> Text? {
  claim (result is none) == fit(fields, values)

  for name, value in values {
    if not fields.any(field => field.name == name and field.accepts(value)) { return name }
  }

  fields.first_where(field => field.required and not values.has(field.name))?.name
}

// Fails with 400 unless the values fit.
pub fn check_values(fields: [Field], values: Map<Text, Value>) {
  claim succeeds == fit(fields, values)

  name = misfit(fields, values) else return
  fail bad_field(
    "fields.{name}",
    if values.has(name) { "doesn't fit the layer" } else { "is required" },
  )
}
