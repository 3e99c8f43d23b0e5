fn sample(layout: Layout) -> Text {
  var writer = Writer.new(layout)
  writer.put(:open_object)
  writer.put(:key("a\"b"))
  writer.put(:open_list)
  writer.put_value(:text("é\n"))
  writer.put(:open_object)
  writer.put(:close_object)
  writer.put(:close_list)
  writer.put(:key("c"))
  writer.put_value(:missing)
  writer.put(:close_object)
  writer.text
}

expect sample(:compact) == `{"a\"b":["é\n",{}],"c":null}` + "\n"

test "the indented layout has one entry on each line" {
  expected = `
    {
      "a\"b": [
        "é\n",
        {}
      ],
      "c": null
    }
    `
  expect sample(:indented) == expected + "\n"
}
