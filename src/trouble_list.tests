import system { FakeDisk }
import tasks
import ./reading/reader

with Fs, Disk, FileInfo, FileControl = FakeDisk.new()

const file = "mill.txt.cues"
const mill = "ANN: Who is there?\nBOB: Only the miller.\nANN: Come in then.\nBOB: Thank you kindly."

fn start(text: Str = mill) -> TroubleList { TroubleList.open("mill.txt", reader.parse(text)) }

fn TroubleList.listed(self) -> List<Size> {
  List.filled_by(@keys.size, index => Size(index)).filter(index => @has(index))
}

test "the first miss creates the file, which has none of the script's words" {
  var list = start()
  list.record(1, :on_cue)
  expect Fs.files.is_empty()
  list.record(1, :late)
  expect Fs.files.keys() == [file] and not Fs.files[file].lower_ascii().contains("miller")
}

// If this fails, the lists that people have saved would be lost.
test "a list that this version saved is still understood" {
  key = "3217788a4ff8549d49732ff1b7aa2850445d4223fe2e4b07c6d29deb34fc03c3-1"
  Fs.files[file] = concat([`{"standings":{"`, key, `":"on_cue_once"}}`])
  var list = start()
  expect list.listed() == [1]
  list.record(1, :on_cue)
  expect start().listed().is_empty()
}

test "deleting the file starts afresh, even while the program runs" {
  var list = start()
  list.record(1, :late)
  _ = Fs.files.swap_remove(file)
  expect start().listed().is_empty()
  list.record(3, :late)
  expect list.listed() == [3] and start().listed() == [3]
}

test "a file that can't be understood is left untouched, whenever it went wrong" {
  contents = each(
    "",
    "not a list",
    "\{}",
    `{"standings":{"a":"missed"`,
    `{"standings":{"a":"forgotten"}}`,
    `{"standings":{},"more":1}`,
  )
  var list = start()
  Fs.files[file] = copy contents.bytes
  if each(false, true) { list = start() }
  list.record(1, :late)
  expect list.listed() == [1] and list.warning() is some(warning) and warning.contains(file)
  expect Fs.files[file] == contents.bytes
}

test "a file that can't be read is left untouched, and gets what it missed once it can be" {
  var list = start()
  list.record(1, :late)
  saved = copy Fs.files[file]
  Fs.denied = [file]
  list = start()
  list.record(3, :late)
  expect list.listed() == [3] and list.warning() is not none and Fs.files[file] == saved
  Fs.denied = []
  list.record(0, :on_cue)
  expect list.warning() is none and start().listed() == [1, 3]
}

test "a save that fails at any step doesn't lose a grade or count it twice" {
  var list = start()
  list.record(1, :late)
  Fs.failing_changes = [each(0..30)]
  list.record(1, :on_cue)
  list.record(3, :late)
  Fs.failing_changes = []
  list.record(0, :on_cue)
  expect list.listed() == [1, 3] and start().listed() == [1, 3]
  list.record(1, :on_cue)
  expect start().listed() == [3]
}

test "a power cut during a save keeps the grades before it" {
  var list = start()
  list.record(1, :late)
  Disk.power_loss_after = each(0..10)
  list.record(3, :late)
  Disk.restart(each(0..10))
  after = start()
  expect after.warning() is none and after.has(1)
  expect after.has(3) or list.warning() is not none
}

test "runs in several terminals at once keep each other's misses" {
  entrances: List<Size> = [0, 1, 2, 3]
  warnings = tasks.map(entrances, entrance => {
    var list = start()
    list.record(entrance, :late)
    list.warning()
  })

  expect warnings.all(warning => warning is none) and start().listed() == entrances
}

test "a run that has the old script doesn't drop a miss from the new one" {
  longer = "{mill}\nANN: Sit down."
  var before = start(), after = start(longer)
  after.record(4, :late)
  before.record(1, :late)
  expect start(longer).listed() == [1, 4]
}

type Entrance = Size where it < 4
type Event = graded(in_other_terminal: Bool, entrance: Entrance, grade: Grade) | restart

test "from day to day, the list has just the entrances missed one of the last two times" (
  events: List<Event>,
) {
  var lists: List<TroubleList> = [start(), start()], histories = List.filled(4, List<Grade>())
  for event in events.first_items(20) {
    var terminal = 0
    if event is :graded(in_other_terminal, entrance, grade) {
      if in_other_terminal { terminal = 1 }
      lists[terminal].record(entrance, grade)
      histories[entrance].push(grade)
    } else {
      lists[terminal] = start()
    }

    for entrance, history in histories {
      expect lists[terminal].has(entrance)
        == history.last_items(2).any(grade => grade is not :on_cue)
    }
  }
}
