fn sample(layout: Layout) -> Text {
  var writer = Writer.new(layout)
  writer.put(:open_object)
  writer.put(:key("a\"b"))
  writer.put(:open_list)
  writer.put_value(:text("é\n"))
  writer.put(:open_object)
  writer.put(:close_object)
  writer.put(:close_list)
  writer.put(:key("c"))
  writer.put_value(:missing)
  writer.put(:close_object)
  writer.text
}

expect sample(:compact) == `{"a\"b":["é\n",{}],"c":null}` + "\n"

test "the indented layout has one entry on each line" {
  expected = `
    {
      "a\"b": [
        "é\n",
        {}
      ],
      "c": null
    }
    `
  expect sample(:indented) == expected + "\n"
}

test "a line ends as soon as its entry does, and only the outermost list is cut" {
  var writer = Writer.new(:lines)
  writer.put(:open_list)
  expect writer.text == ""
  writer.put_value(:text("a\r\n"))
  expect writer.text == `"a\r\n"` + "\n"
  writer.text.clear()

  writer.put(:open_list)
  writer.put_value(:missing)
  writer.put(:open_list)
  writer.put(:close_list)
  writer.put(:close_list)
  expect writer.text == "[null,[]]\n"
  writer.put(:close_list)
  expect writer.text == "[null,[]]\n"
}
