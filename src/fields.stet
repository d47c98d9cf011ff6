// The fields that a listener adds to a show or an episode, such as a rating or a mood.
import json { Json }

pub type Name = Text
  where 1 <= it.size <= 40 and it.bytes.all(c => c is 'a'..='z' | '0'..='9' | '_'),
    "must be 1 to 40 lower-case letters, digits or underscores"

pub type ShortText = Text where it.size <= 200, "must have at most 200 bytes"

pub type Value = flag(Bool) | number(Int) | text(ShortText)
pub Value is Json { tag = :untagged }

pub type Fields = Map<Name, Value> where it.size <= 20, "must have at most 20 fields"
