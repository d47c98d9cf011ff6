// What publishers say about their shows and episodes. Every member may read it.
import json { Json }
import unicode

pub type Title = Text
  where 1 <= it.char_count() <= 200 and not it.is_blank(),
    "must have 1 to 200 characters, and not be blank"

pub type Category = Text where it.char_count() <= 60, "must have at most 60 characters"

// A serial's episodes have to be heard in the order of their numbers.
pub data Show { publisher: Text, title: Title, category: Category, is_serial: Bool }

pub const longest_episode = 1_000_000  // seconds, which is over eleven days

pub type Length = Int where 1 <= it <= longest_episode
pub type EpisodeNumber = Int where 0 <= it <= 1_000_000_000_000

pub type AudioUrl = Text
  where it.size <= 2_000 and (it.starts_with("https://") or it.starts_with("http://")),
    "must be an http or https address of at most 2,000 bytes"

// Whether a player can read the address.
pub fn is_readable_url(url: Str) -> Bool {
  after_slashes = url.cut_text("//").1 else return false
  first = after_slashes.get(0) else return false
  first is not '/' | '?' | '#'
    and not url.chars.any(char => char.is_space() or unicode.category(char) is :control)
}

const start_of_year_1 = Moment.from_seconds(-62_135_596_800)
const start_of_year_10000 = Moment.from_seconds(253_402_300_800)

// Whether a strict client can read the time once it's written in UTC.
pub fn is_readable_time(time: Moment) -> Bool { start_of_year_1 <= time < start_of_year_10000 }

pub data EpisodeDetails is Json {
  number: EpisodeNumber,
  title: Title,
  length_seconds: Length,
  published_at: Moment,
  audio_url: AudioUrl,
}

// This can be false of an episode that an earlier release saved.
pub fn EpisodeDetails.is_readable(self) -> Bool {
  is_readable_url(@audio_url) and is_readable_time(@published_at)
}

pub data Episode { show: Text, details: EpisodeDetails }
