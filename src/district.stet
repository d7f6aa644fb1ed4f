// A district's name has one spelling, in lower case, so that "Södermalm " and "SÖDERMALM" aren't
// counted apart.
import unicode

pub type District = distinct Text

District is Shown {
  fn text(self) -> Text { Text(self) }
}

pub District is FromText {
  misfit = "must be a name of up to 80 bytes"

  fn read(text: Str) -> District? {
    name = unicode.name_key(text)
    is_name = 1 <= name.size <= 80 and not name.chars.any(c => c.is_unsafe_to_print())
    if is_name { District(name) } else { none }
  }
}

test "a district is the same however it's typed" {
  for typed in ["Södermalm", " SÖDERMALM ", "So\u{308}dermalm"] {
    expect District.read(typed) == District("södermalm")
  }

  for typed in ["", " ", "a\nb", "a".repeat(81)] { expect District.read(typed) is none }
}
