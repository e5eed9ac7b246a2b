// The grade that an entrance gets.

// He broke in after `spoken` words of a turn that wasn't yet his cue. `said` is none if he asked
// for a prompt.
pub data FalseStart { turn: Size, spoken: Size, said: Text? }

pub type Delivery =
  | right
  // The right speech, with one slip of the finger.
  | forgiven
  // `instead` is the position in the script of the speech that he gave, if it's one of his.
  | wrong(said: Text, instead: Size?)
  | gave_up
  // He stopped the scene here, so nothing that he typed was judged.
  | stopped

pub data Mark {
  turn: Size,
  false_starts: List<FalseStart> = [],
  // If he was late, how long he had nothing typed after the cue's last word.
  late_by: Duration? = none,
  was_prompted: Bool = false,
  delivery: Delivery = :right,
}

// From worst to best.
pub table Grade | label: Str {
  mistaken      | "mistaken"
  prompted      | "prompted"
  early         | "early"
  late          | "late"
  on_cue        | "on cue"
}

// An entrance with several faults is graded by the worst.
pub fn Mark.grade(self) -> Grade {
  claim (result is :mistaken) == (@delivery is :wrong(_, _))

  // If he has had no help and made no mistake, only his timing counts.
  spec is_unaided = @delivery is :right | :forgiven | :stopped and not @was_prompted
  claim (result is :on_cue) == (is_unaided and @false_starts.is_empty() and @late_by is none)
  claim (result is :early) == (is_unaided and @false_starts.size > 0)
  claim (result is :late) == (is_unaided and @false_starts.is_empty() and @late_by is not none)

  if @delivery is :wrong(_, _) { return :mistaken }
  if @was_prompted or @delivery is :gave_up { return :prompted }
  if not @false_starts.is_empty() { return :early }
  if @late_by is not none { :late } else { :on_cue }
}

// A forgiven entrance gets the grade that it would have had without the slip.
pub proof fn a_slip_changes_no_grade(mark: Mark) {
  claim Mark { ..mark, delivery: :forgiven }.grade() == Mark { ..mark, delivery: :right }.grade()
}
