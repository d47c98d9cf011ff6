// The conditions by which a playlist keeps or drops episodes.
import json { Json }
import ./fields { Field, Folded, Value }
import ./library { Library }

pub type Operator = equals | below | at_most | at_least | above | contains

fn is_meaningful(field: Field, op: Operator, value: Value) -> Bool {
  if field is :built_in(property) and property.kind != value.kind() { return false }
  match op {
    :equals => true
    :below | :at_most | :at_least | :above => value is :number(_)
    :contains => value is :text(_)
  }
}

pub data Condition { field: Field, op: Operator, value: Value }
  where is_meaningful(field, op, value), "must have an op and a value that suit its field"

pub type Conditions = List<Condition> where it.size <= 20, "must have at most 20 conditions"

// A list that's empty asks for nothing.
pub data Filter { all_of: Conditions = [], any_of: Conditions = [], none_of: Conditions = [] }
pub Filter is Json

pub fn Filter.condition_count(self) -> Size { @all_of.size + @any_of.size + @none_of.size }

// A condition whose value has been folded, once for all the episodes.
data Matcher { field: Field, op: Operator, wanted: Folded }

fn matchers(conditions: [Condition]) -> List<Matcher> {
  conditions.map(it => Matcher { field: it.field, op: it.op, wanted: it.value.folded() })
}

// A field that's missing, or holds another kind of value, never matches.
fn Matcher.matches(self, library: Library, at: Size) -> Bool {
  found = library.value(at, @field) else return false
  match (@op, found, @wanted) {
    (:equals, _, _) => found == @wanted
    (:below, :number(a), :number(b)) => a < b
    (:at_most, :number(a), :number(b)) => a <= b
    (:at_least, :number(a), :number(b)) => a >= b
    (:above, :number(a), :number(b)) => a > b
    (:contains, :text(a), :text(b)) => a.contains(b)
    else => false
  }
}

// A filter that's ready to test episodes.
pub type Matchers { all_of: List<Matcher>, any_of: List<Matcher>, none_of: List<Matcher> }

pub fn Filter.matchers(self) -> Matchers {
  Matchers { all_of: matchers(@all_of), any_of: matchers(@any_of), none_of: matchers(@none_of) }
}

pub fn Matchers.keeps(self, library: Library, at: Size) -> Bool {
  @all_of.all(matcher => matcher.matches(library, at))
    and (@any_of.is_empty() or @any_of.any(matcher => matcher.matches(library, at)))
    and not @none_of.any(matcher => matcher.matches(library, at))
}

// Returns the episodes that pass, in the same order.
pub fn Filter.keep(self, library: Library, items: [Size]) -> List<Size> {
  ready = @matchers()
  items.filter(at => ready.keeps(library, at))
}
