import ./helpers { Chunks }
import ./input { FeedError, Source }

fn rewrite(edit xml: Xml) -> Text {
  var shown = "", tag = xml.next_outer_tag(is_encoding_known: false)
  loop {
    match tag {
      :start(name) => {
        shown.add("({name}")
        while xml.next_attribute() is :name(key) { shown.add(" {key}={xml.attribute_value()}") }
        shown.add(":")
      }
      :end(name) => shown.add(":{name})")
      :end_of_feed => return shown
    }

    (text, next) = xml.read_to_tag()
    shown.add(text)
    tag = next
  }
}

fn tags_in_chunks(feed: [u8], chunk_size: Size) -> Text {
  var xml = Xml.new(Input.new())
  with Source = Chunks { bytes: feed, chunk_size } {
    (rewrite(edit xml) catch BadText(e) { e.message }) catch FeedError(e) { e.message }
  }
}

fn tags(feed: [u8]) -> Text {
  shown = tags_in_chunks(feed, 1000)
  for chunk_size in 1..4 { expect tags_in_chunks(feed, chunk_size) == shown }
  shown
}

test "tags, attributes and text" {
  expect tags(`<g:a x = "1'" y='&quot;"'>é &amp; &#231;&#xE3;<b/></g:a >`)
    == `(g:a x=1' y="":é & çã(b::g:a)`
  expect tags("<a>&lt;&gt;&apos;</a>") == "(a:<>':a)"
  expect tags("<a x='1\r\n2&#10;'>3\r\n4\r5</a>") == "(a x=1 2\n:3\n4\n5:a)"
}

test "CDATA is text, and other markup is passed over" {
  expect tags("<a><![CDATA[<b>&x]>]]]>1<!-- <c> -> -->2<?pi > ?>3</a>") == "(a:<b>&x]>]123:a)"
  expect tags(`<!DOCTYPE a SYSTEM "a>" [<!ENTITY b "]>"><!-- it's ]> -->]><a>`) == "(a:"
  expect tags(`<!DOCTYPE a [<!ENTITY b '<i>"'><?pi it's ]> ?>]><a>`) == "(a:"
}

test "the declared encoding is followed" {
  latin: List<u8> = concat(["<pre", [0xE7], "o>", [0x80, 0x93, 0x9F, 0xA0]])
  expect tags(concat([`<?xml version="1.0" encoding="ISO-8859-1"?>`, latin])) == "(preço:€“Ÿ\u{A0}"
  expect tags(`<?xml version="1.0" encoding="UTF-8" standalone='yes'?><a>ç`) == "(a:ç"
  expect tags(latin) == "this isn't UTF-8, and no other encoding is declared"
  expect tags(`<?xml encoding="utf-8?><a>`) == "expected a closing quote"
  expect tags("<?xml encoding='{each("Shift_JIS", "utf-8".repeat(300))}'?>")
    == "the encoding has to be UTF-8, ISO-8859-1 or Windows-1252"
}

test "a reference may have any number of leading zeros, in the encoding too" {
  zeros = "0".repeat(each(0, 997, 998, 999, 1000, 3000))
  expect tags("<a>&#{zeros}231;&#x{zeros}E3;") == "(a:çã"
  expect tags(concat(["<?xml encoding='latin&#{zeros}49;'?><a>", [0xE7]])) == "(a:ç"
  expect tags("<a>&#{zeros}1{"0".repeat(3000)};").ends_with("isn't one of XML's entities")
}

test "bad syntax is refused" {
  expect tags("<a>&nbsp;") == "&nbsp; isn't one of XML's entities"
  expect tags("<a>&#xD800;") == "&#xD800; isn't one of XML's entities"
  expect tags("<a>P & B") == "a lone & has to be written as &amp;"
  expect tags("<a x=1>") == "expected a value in quotes"
  expect tags("<a x='<'>") == "expected a closing quote"
  expect tags("< a>") == "expected a name"
  expect tags("<!DOCTYPE a [") == "expected `>`, but the feed ends"
  expect tags("<a><!-- x --->") == "a comment can't have -- in it"
  expect tags("<a><!-- x") == "expected `-->`, but the feed ends"
}
