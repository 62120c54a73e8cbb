const example: [u8] = embed "../example/layout.json"

// Returns why a layout is refused, whose second file has these settings.
fn refusal(settings: Str) -> Text {
  first = `{"name":"a","format":"separated","key":["id"],"fields":[{"name":"id","kind":"number"}]}`
  _ = parse("\{\"files\":[{first},\{{settings}}]}") catch e { return e.reason }
  "accepted"
}

fn field_refusal(fields: Str) -> Text {
  refusal(`"name":"b","format":"separated","fields":[` + fields + "]")
}

test "the example is read in the order of the save" {
  layout = parse(example)
  expect layout.files.map(file => file.name) == ["members.dat", "dues.dat", "offices.dat"]
  expect layout.position("dues.dat") == 1
  expect layout.files[0].record_size() == 34
}

test "a file has to be declared sensibly" {
  expect parse(`{"files":[]}`) fails InvalidLayout { reason: "it declares no files" }
  expect refusal(`"name":"a","format":"separated","fields":[]`) == "a: it's declared twice"
  expect refusal(`"name":"../b","format":"fixed","fields":[]`).contains("without a folder")
  expect refusal(`"name":"b","format":"fixed","fields":[]`) == "b: it has no fields"
  expect refusal(`"name":"b","format":"fixed","fields":[{"name":"x"}]`) == "b: x needs a width"
  expect refusal(`"name":"b","format":"separated","key":["y"],"fields":[{"name":"x"}]`)
    == "b: its key names y, which isn't a field"
}

test "a key or a separator that the checks couldn't rely on is refused" {
  keyed = `"name":"b","format":"separated","key":["x"],"fields":[`
  expect refusal(keyed + `{"name":"x","optional":true}]`)
    == "b: x is in the key, so it can't be optional"
  expect refusal(keyed + `{"name":"x","kind":"number","counts":"a"}]`)
    == "b: it counts other files, so it has one record and no key"
  for separator in ["", "||", `\n`, `\r`] {
    expect refusal(keyed + `{"name":"x"}],"separator":"` + separator + `"`)
      .contains("must be one character")
  }
}

test "a misspelled setting is refused, since it would turn a check off" {
  expect field_refusal(`{"name":"x","refer_to":"a"}`).contains("refer_to")
}

test "references and counts have to lead somewhere" {
  expect field_refusal(`{"name":"x","kind":"number","refers_to":"a"}`) == "accepted"
  expect field_refusal(`{"name":"x","kind":"number","counts":"a"}`) == "accepted"
  expect field_refusal(`{"name":"x"},{"name":"x"}`) == "b: x is declared twice"
  expect field_refusal(`{"name":"x","refers_to":"c"}`) == "b: x refers to c, which isn't declared"
  expect field_refusal(`{"name":"x","refers_to":"b"}`)
    == "b: x refers to b, whose key isn't one field"
  expect field_refusal(`{"name":"x","refers_to":"a"}`)
    == "b: x isn't of the same kind as the key of a"
  expect field_refusal(`{"name":"x","counts":"a"}`) == "b: x has to be a required number"
  expect field_refusal(`{"name":"x","kind":"number","counts":"b"}`)
    == "b: x counts b, which isn't another declared file"
}
