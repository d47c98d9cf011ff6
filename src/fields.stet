// The fields that a playlist can test. Some are built in, and a listener adds others to a show or
// an episode, such as a rating or a mood.
import json { Json }
import unicode

pub type Name = Text
  where 1 <= it.size <= 40 and it.bytes.all(c => c is 'a'..='z' | '0'..='9' | '_'),
    "must be 1 to 40 lower-case letters, digits or underscores"

pub type ShortText = Text where it.size <= 200, "must have at most 200 bytes"

pub type Value = flag(Bool) | number(Int) | text(ShortText)
pub Value is Json { tag = :untagged }

pub type Kind = flag | number | text

// Ignores case, and how an accent was typed. Spaces are kept, so " ai " isn't found in "said".
pub fn fold(text: Str) -> Text { unicode.nfc(unicode.fold_full(text)) }

// A value as it's compared.
pub type Folded = flag(Bool) | number(Int) | text(Text)

pub fn Value.folded(self) -> Folded {
  match self {
    :flag(is_set) => :flag(is_set)
    :number(number) => :number(number)
    :text(text) => :text(fold(text))
  }
}

pub fn Value.kind(self) -> Kind {
  match self {
    :flag(_) => :flag
    :number(_) => :number
    :text(_) => :text
  }
}

pub type Fields = Map<Name, Value> where it.size <= 20, "must have at most 20 fields"

pub table Property | kind: Kind {
  title            | :text
  show_title       | :text
  category         | :text
  serial           | :flag
  started          | :flag
  number           | :number
  length_seconds   | :number
  seconds_left     | :number
  age_seconds      | :number
}

// A listener's own field is written as "my.rating", so a new property can never clash with one.
pub type Field = built_in(Property) | own(Name)

pub Field is Shown {
  fn text(self) -> Text {
    match self {
      :built_in(property) => property.name
      :own(name) => "my.{name}"
    }
  }
}

pub Field is FromText {
  misfit = "must be a built-in field, or my. and the name of your own"

  fn read(text: Str) -> Field? {
    if text.strip_prefix("my.") is some(name) { return :own(try Name.of(name)) }
    :built_in(try Property.from_name(text))
  }
}
