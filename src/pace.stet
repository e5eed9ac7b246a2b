// How long words take to say.
import ./words { Word }

// Words a minute, before the pauses at punctuation.
pub type Pace = Int where 60 <= it <= 400, "must be from 60 to 400 words a minute"

pub const usual: Pace = 170
const step = 10
const closing_marks = ascii_set("\"'_*")

// The keys stop at the ends of the range.
pub fn faster(pace: Pace) -> Pace { min(pace + step, 400) }
pub fn slower(pace: Pace) -> Pace { max(pace - step, 60) }

fn beat(pace: Pace) -> Duration { 1m / pace }

// The time from this word to the next in the same speech. A word of four letters takes one beat.
pub fn word_time(pace: Pace, word: Word) -> Duration {
  breath = match word.text.trim_chars(closing_marks).chars.last() {
    '.' | '!' | '?' | '…' => beat(pace)
    ',' | ';' | ':' => beat(pace) / 2
    some(c) if words.is_dash_or_hyphen(c) => beat(pace) / 2
    else => 0s
  }

  beat(pace) * (word.letters.char_count() + 4) / 8 + breath
}

// The time from a speech's last word to the next speech. The actor has just as long to come in as
// anyone else takes, so by the time that the silence tells him it's his turn, he's late.
pub fn pause(pace: Pace) -> Duration {
  // It's as long as four average words, to within rounding.
  claim 4m - 2ms < result * pace <= 4m

  beat(pace) * 4
}

expect word_time(120, Word { text: "goat", letters: "goat" }) == 500ms
expect word_time(120, Word { text: "goat,", letters: "goat" }) == 750ms
expect word_time(120, Word { text: "\"Lighthouse!\"", letters: "lighthouse" }) == 1375ms
expect pause(120) == 2s
expect faster(395) == 400 and slower(65) == 60 and faster(slower(usual)) == usual
