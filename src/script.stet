// A play: its roles, scenes and speeches. reading/reader makes one from plain text.
import unicode
import ./cleaning
import ./wording { Wording }
import ./words { Prose, Word }

// A position in a script's `roles`.
pub type Role = Size

pub type Speech {
  // The speaker as the script writes it, such as "MABEL & OTTO".
  pub label: Text,
  pub speakers: List<Role>,
  pub readonly words: List<Word>,
  pub readonly wording: Wording,
  pub closing_direction: Text,
  // A position in the script's `scenes`.
  pub scene: Size,
  pub line_number: Int,
}
  // What he has to type comes from the words that are shown.
  claim @words.size > 0 and @wording.is_of(@words)

pub fn Speech.new(
  take label: Text,
  take speakers: List<Role>,
  take prose: Prose,
  scene: Size,
  line_number: Int,
) -> Speech {
  require prose.words.size > 0

  Prose { words: spoken, closing_direction } = take prose
  wording = Wording.of(spoken)
  Speech { label, speakers, words: spoken, wording, closing_direction, scene, line_number }
}

// A scene has the script's speeches from `first` up to `end`, and there's at least one.
pub data Scene { title: Text, setting: Text, first: Size, end: Size }

pub type Script {
  pub readonly roles: List<Text>,
  pub readonly scenes: List<Scene>,
  pub readonly speeches: List<Speech>,
}
  claim divides(@scenes, @speeches, @speeches.size)
  claim have_different_titles(@scenes)

pub fn Script.new(
  take roles: List<Text>,
  take scenes: List<Scene>,
  take speeches: List<Speech>,
) -> Script {
  proved require divides(scenes, speeches, speeches.size) and have_different_titles(scenes)

  Script { roles, scenes, speeches }
}

// In a drill, the title may be all that tells him which speech a cue calls for.
pub spec fn have_different_titles(scenes: [Scene]) -> Bool {
  every later in 0..scenes.size {
    every earlier in 0..later { scenes[earlier].title != scenes[later].title }
  }
}

// **One scene each.** The scenes divide the first `end` speeches among them. Each of those speeches
// is in the scene that it names, and no scene has any other.
pub spec fn divides(scenes: [Scene], speeches: [Speech], end: Int) -> Bool {
  0 <= end <= speeches.size
    and (every index in 0..end {
      speeches[index].scene < scenes.size
        and scenes[speeches[index].scene].first <= index < scenes[speeches[index].scene].end
    })
    and (every number, scene in scenes {
      scene.first < scene.end <= end
        and every index in scene.first..scene.end { speeches[index].scene == number }
    })
}

// Turkish pairs I with ı and İ with i, so for a name's case not to matter, all four are the same.
// So are the characters that are typed for an apostrophe, and all dashes and hyphens.
pub fn role_key(name: Str) -> Text {
  visible = cleaning.visible_text(name)
  var key = ""
  for c in unicode.name_key(visible).replace("ı", "i").replace("i\u{307}", "i").chars {
    key.push_char(match c {
      '’' | '‘' | 'ʼ' | 'ʻ' => '\''
      _ if words.is_dash_or_hyphen(c) => '-'
      else => c
    })
  }

  key
}

pub fn Script.find_role(self, name: Str) -> Role? {
  key = role_key(name)
  @roles.find_where(role => role_key(role) == key)
}
