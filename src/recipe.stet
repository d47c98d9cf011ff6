// What a playlist is made of: where its episodes come from, how they're mixed, and the steps that
// they then pass through.
import json { Json }
import ./catalog { Title }
import ./filters { Filter }
import ./ordering { Sort }
import ./queue { Limits }

pub type Id = Text where it.size <= 64

// `following` is every show that the listener follows.
pub type Source = show(Id) | playlist(Id) | following

pub type Mix = in_order | take_turns

pub type Step = filter(Filter) | sort(Sort) | rotate_shows | cap(Limits)

pub type Sources = List<Source> where 1 <= it.size <= 100, "must have 1 to 100 sources"
pub type Steps = List<Step> where it.size <= 20, "must have at most 20 steps"

pub data Recipe is Json { name: Title, sources: Sources, mix: Mix = :in_order, steps: Steps = [] }

pub fn Recipe.has_turns(self) -> Bool { @mix is :take_turns or @steps.has(:rotate_shows) }

// Returns the steps that follow the first mix or rotation that takes turns, if there is one.
pub fn Recipe.steps_after_turns(self) -> [Step] {
  if @mix is :take_turns { return @steps }
  @steps[(@steps.find(:rotate_shows) else return []) + 1..]
}

// Any member who has the id of a shared playlist can play it, or use it as a source.
pub data Playlist { recipe: Recipe, is_shared: Bool = false }
