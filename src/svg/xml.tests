fn events(text: Str) -> Text {
  var found = List<Text>()
  each_event(text, event => found.push(match event {
    :start(tag) => {
      attributes = tag.attributes.map((name, value) => " {name}={value else "?"}")
      "{tag.line}:{tag.name}{attributes.join("")}"
    }
    :end => "end"
    :space(_) => return
    :words(_, line) => "{line}:words"
    :entity(name, line) => "{line}:&{name}"
    :instruction(target, line) => "{line}:?{target}"
  }))

  found.join(", ")
}

test events {
  "<a\n x='1'\n y = \"'>\"><b/>\n</a >"               => "1:a x=1 y='>, 3:b, end, end"
  "<a x='&lt;&#49;&#x32;&amp;amp;\n\té'/>"            => "1:a x=<12&amp;  é, end"
  " <?xml version='1.0'?>\n<!-- <b> --><a/><!---->\n" => "2:a, end"
  "<a>\n hi <![CDATA[ ]]>&#10;\n<![CDATA[<b>]]></a>"  => "1:a, 2:words, 3:words, end"
  "<?other <b> ?><a/>"                                => "1:?other, 1:a, end"
}

test "a doctype is skipped, and its entities aren't expanded" {
  doctype = `<!DOCTYPE a SYSTEM "a>" [<!-- ]> it's --><!ENTITY % p ''><!ENTITY e "]><b/>">]>`
  expect events("{doctype}\n<a x='1&e;'>&e;</a>") == "2:a x=?, 2:&e, end"
}

test "a namespace holds until its element ends" {
  var found = List<Text>()
  text = "<a xmlns:p='1'><b xmlns='2' xmlns:p='3'><c/><p:d/></b><e/><p:f/><q:g/></a>"
  each_event(text, event => if event is :start(tag) {
    found.push("{tag.local_name()}{tag.namespace else "?"}")
  })

  expect found == ["a", "b2", "c2", "d3", "e", "f1", "g?"]
}

test "broken XML is refused with its line" {
  text = each(
    "<a>\n<b>",
    "<a><b>\n</a>",
    "<a/>\n</a>",
    "<a/>\n<a/>",
    "<a>\n</a",
    "<a>\n< b/></a>",
    "\n<a",
    "\n<a x/>",
    "\n<a x=1/>",
    "\n<a x='1'y='2'/>",
    "\n<a x='1' x='1'/>",
    "\n<a x='1/>\n<b x=''/>",
    "\n<a x='&'/>",
    "\n<a x='\u{1}'/>",
    "<a>\n&nbsp;</a>",
    "<a>\n&amp</a>",
    "<a>\n&#0;</a>",
    "<a>\n&#xd800;</a>",
    "<a>\n&#99999999999999999999;</a>",
    "<a>\n\u{0}</a>",
    "<a>\n<!-- \n</a>",
    "<a>\n<!-- -- --></a>",
    "<a>\n<![CDATA[\n</a>",
    "\n<!DOCTYPE a [\n<a/>",
    "\n<!DOCTYPE a <b/><a/>",
    "<a>\n<!DOCTYPE a></a>",
    "\n<?xml\n<a/>",
    "\n<!-- -->",
    "<a>\n<!-- \u{1} --></a>",
    "<a>\n]]></a>",
    "<a>\n<?xml?></a>",
  )

  expect events(text) fails Refusal { line: 2, .. }
}

test "elements may nest to any depth" {
  expect events("{"<a xmlns='b'>".repeat(20_000)}{"</a>".repeat(20_000)}").count("end") == 20_000
}

// Takes what's between a tag's < and />.
pub fn tag_of(inside: Str) -> Tag {
  var tags = List<Tag>()
  each_event("<{inside}/>", event => if event is :start(tag) { tags.push(tag) })
  tags[0]
}
