// How far a listener has got with an episode, and how long the rest will take them.
import ./catalog { Length, longest_episode }

pub type Speed = Decimal(2) where 0.25 <= it <= 5

pub const normal_speed: Speed = 1

// Without a speed of its own, the show plays at the listener's usual one.
pub data Follow { speed: Speed? }

// A position in the audio, which doesn't depend on the speed.
pub type Position = Int where 0 <= it <= longest_episode

// `is_finished` is saved, so that an episode stays heard if its publisher makes it longer.
pub data Progress {
  position: Position,
  is_finished: Bool,
  updated_at: Moment,
  show: Text? = none,  // in case the episode is deleted. Rows from the first release lack it.
}

// Returns how many seconds of the audio are still to be heard.
pub fn audio_left(length: Length, progress: Progress?) -> Position {
  claim match progress {
    none => result == length
    some(made) => if made.is_finished or made.position >= length {
      result == 0
    } else {
      made.position + result == length
    }
  }

  made = progress else return length

  // The position is past the end if the publisher has since made the episode shorter.
  if made.is_finished or made.position > length { 0 } else { length - made.position }
}

// Returns how long it takes to play that much audio, rounded up to a whole second.
pub fn seconds_to_play(audio: Position, speed: Speed) -> Size {
  // The audio is over by then, so a queue never runs past its budget by a sum of fractions.
  claim result * speed.units >= audio * 100
  claim (result - 1) * speed.units < audio * 100

  (audio * 100).ceil_div(speed.units)
}

expect seconds_to_play(600, 1.5) == 400 and seconds_to_play(601, 1.5) == 401
expect seconds_to_play(1, 5) == 1 and seconds_to_play(0, 0.25) == 0

// Returns the most whole seconds of audio that can be played in that time.
pub fn audio_within(seconds: Size, speed: Speed) -> Size {
  claim result * 100 <= seconds * speed.units < (result + 1) * 100

  seconds * speed.units / 100
}

expect audio_within(1001, 1.5) == 1501 and audio_within(3, 0.25) == 0
