fn tag_of(inside: Str) -> Tag {
  var tags = List<Tag>()
  xml.each_event("<{inside}/>", event => if event is :start(tag) { tags.push(tag) })
  tags[0]
}

fn drawn(inside: Str) -> Text {
  tag = tag_of(inside)
  element = read_element(tag, Kind.from_name(tag.name) else panic("not a kind")) catch e {
    return e.reason
  }

  element.polylines.map(polyline => polyline.points.map(at => at.exact_text()).join(" ")).join("; ")
}

test drawn {
  "line x1='1' y1='2' x2='3' y2='4' x='1mm'"  => "1,2 3,4"
  "line y2='1'"                               => "0,0 0,1"
  "polyline points='0 0 1 0 1 1'"             => "0,0 1,0 1,1"
  "polygon points='0 0 1 0 1 1'"              => "0,0 1,0 1,1 0,0"
  "polygon points='0 0 1 0 1 1 0.0 0'"        => "0,0 1,0 1,1 0,0"
  "polygon"                                   => ""
  "path d='M1 1h1M3 3v1'"                     => "1,1 2,1; 3,3 3,4"
  "rect x='-1' y='2' width='3' height='4'"    => "-1,2 2,2 2,6 -1,6 -1,2"
  "rect width='1' height='1' rx='2' ry='0'"   => "0,0 1,0 1,1 0,1 0,0"
  "rect width='1'"                            => "0,0 1,0 1,0 0,0"
  "g d='M0 0h1' style='transform:none; rx:1'" => ""
  "rect ry='1'"                               => "can't read <rect> with rounded corners (rx, ry)"
  "rect rx='1' ry='2'"                        => "can't read <rect> with rounded corners (rx, ry)"
  "rect height='-1'"                          => "can't read <rect>, whose height has a negative number"
  "rect width='100%'"                         => "can't read <rect>, whose width has a unit (100%)"
  "rect style='rx:1'"                         => "can't read <rect>, whose style has rx"
  "path d='M0 0c' transform='skewX(1)'"       => "can't read <path>, whose d has a curve (c)"
  "path transform='skewX(1)' d='M0 0c'"       => "can't read <path>, whose transform has skewX(1)"
}

test "styling that would move or reshape an element is refused" {
  styling = each(
    "style='TRANSFORM: scale(2)'",
    "style='transform:none' transform='scale(2)'",
    "style='rotate:90deg'",
    "style='transform-box:fill-box' transform='scale(2)'",
    "transform-origin='center' transform='scale(2)'",
    `style='d:path("M0 0h1")'`,
  )

  expect read_element(tag_of("path {styling}"), :path) fails xml.Refusal { .. }
}

test "an element is hidden if its display is none" {
  styling = each(
    "display=' None '",
    "display='none' style='fill:red;display:'",
    "display='inline' style='display:none'",
    "style='display:inline; DISPLAY : NONE ;'",
    "style='display:none ! important;display:inline'",
    "style='/* a; b */display:/**/none'",
  )

  expect is_hidden(tag_of("g {styling}"))
}

test "nothing else hides it" {
  styling = each(
    "fill='none' visibility='hidden' opacity='0' other:display='none'",
    "display='none' style='display:inline'",
    "style='display:none;display:inline'",
    "style='display:inline!important;display:none'",
    "style='display:none!other'",
    "style='display:no/**/ne'",
    "style='--display:none;/*;display:none;*/'",
    `style='font-family:";display:none;";fill:url(;display:none;)'`,
  )

  expect not is_hidden(tag_of("g {styling}"))
}
