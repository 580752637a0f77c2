import ./xml { tag_of }

fn drawn(inside: Str) -> Text {
  tag = tag_of(inside)
  element = read_element(tag, Kind.from_name(tag.name) else panic("not a kind")) catch e {
    return e.reason
  }

  element.polylines.map(polyline => polyline.points.map(at => at.exact_text()).join(" ")).join("; ")
}

test drawn {
  "line x1='1' y1='2' x2='3' y2='4' x='1mm'"  => "1,2 3,4"
  "line y2='1'"                               => "0,0 0,1"
  "polyline points='0 0 1 0 1 1'"             => "0,0 1,0 1,1"
  "polygon points='0 0 1 0 1 1'"              => "0,0 1,0 1,1 0,0"
  "polygon points='0 0 1 0 1 1 0.0 0'"        => "0,0 1,0 1,1 0,0"
  "polygon"                                   => ""
  "path d='M1 1h1M3 3v1'"                     => "1,1 2,1; 3,3 3,4"
  "rect x='-1' y='2' width='3' height='4'"    => "-1,2 2,2 2,6 -1,6 -1,2"
  "rect width='1' height='1' rx='2' ry='0'"   => "0,0 1,0 1,1 0,1 0,0"
  "rect width='1'"                            => "0,0 1,0 1,0 0,0"
  "g d='M0 0h1' style='transform:none; rx:1'" => ""
  "rect ry='1'"                               => "can't read <rect> with rounded corners (rx, ry)"
  "rect rx='1' ry='2'"                        => "can't read <rect> with rounded corners (rx, ry)"
  "rect height='-1'"                          => "can't read <rect>, whose height has a negative number"
  "rect width='100%'"                         => "can't read <rect>, whose width has a unit (100%)"
  "rect style='rx:1'"                         => "can't read <rect>, whose style has rx"
  "path d='M0 0c' transform='skewX(1)'"       => "can't read <path>, whose d has a curve (c)"
  "path transform='skewX(1)' d='M0 0c'"       => "can't read <path>, whose transform has skewX(1)"
}
