// The fields that a translator gives a layer.
import error
import json { Json }
import unicode
import ./names

pub type Kind = text | integer | boolean | choice

pub data Field { name: Text, kind: Kind, required: Bool = false, choices: List<Text> = [] }
pub Field is Json { kind as "type" }

// Returns the form in which to store a layer's fields. It fails with 400 if they make no sense.
pub fn checked(sent: [Field]) -> List<Field> {
  error.check(sent.size <= 30, "a layer can have at most 30 fields", code: "bad_field")
  var fields = List<Field>()
  for at, field in sent {
    name = names.checked(field.name, "fields[{at}].name")
    if fields.any(earlier => earlier.name == name) {
      fail bad_field("fields[{at}].name", "is the name of an earlier field")
    }

    if (field.kind is :choice) == field.choices.is_empty() {
      fail bad_field("fields[{at}].choices", "are needed for a choice, and only for a choice")
    }

    choices = field.choices.map(choice => unicode.nfc(choice))
    if choices.size > 200 or choices.any(choice => not 1 <= choice.char_count() <= 60) {
      fail bad_field("fields[{at}].choices", "can be at most 200, of 1 to 60 characters each")
    }

    fields.push(Field { ..field, name, choices })
  }

  fields
}

fn bad_field(path: Str, take reason: error.Sentence) -> error.Error {
  error.with_field(error.bad_request(reason, code: "bad_field"), path)
}
