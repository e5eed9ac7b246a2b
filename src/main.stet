// cue SCRIPT [--role NAME]... [--pace N]
//
// Reads a script, and rehearses it on the terminal until the actor quits.
import cli
import io
import screen_io { ScreenIo }
import terminal
import extra/term_ui as ui
import ./app { App }
import ./pace { Pace }
import ./part { Part }
import ./reading/reader
import ./script { Role }
import ./trouble_list { TroubleList }
import ./view

// The only file that's written is a list's.
claim never uses files except [files.read, io.update]
claim before io.update(path, _, _, _) { path.display().ends_with(".cues") }

// Plays the other roles in SCRIPT, and tests whether you know your cues.
data Options {
  script: cli.File,
  roles: List<Text>,        // a role to play, in place of choosing from the cast list
  pace: Pace = pace.usual,  // words a minute, from 60 to 400
}

Options is cli.Cli {
  script as "SCRIPT", roles as "-r --role NAME", pace as "-p --pace"
}

// How long the program has to finish after a signal such as SIGTERM.
const time_to_stop = 5s

// Takes over the terminal, runs the view until it ends, and then puts the terminal back.
fn run_on_screen(edit app: App) -> ui.Ending {
  (ending, received) = terminal.full_screen(time_to_stop, screen => with ScreenIo = screen.io() {
    ui.run(edit app, (edit draft, edit provider) => with ui.View = edit provider {
      view.show(edit draft)
    })
  })

  // If a signal stopped the program, it exits by that signal once main has returned.
  if received is some(signal) { Signals.exit_with_signal(signal) }
  ending
}

fn main() -> u8 {
  options = cli.read<Options>("cue") catch e { return cli.report(e) }
  text = io.read_text(options.script.path()) catch e { return io.report(1, "cue: {e}") }
  play = reader.parse(text) catch e { return io.report(1, "cue: can't read the script: {e}") }
  var roles = List<Role>()
  for name in options.roles {
    role = play.find_role(name)
      else return io.report(2, "cue: there's no role {name}. The roles are {play.roles.join(", ")}")

    roles.push_unique(role)
  }

  list = TroubleList.open(options.script.path(), play)
  part = Part { script: Frozen.of(play), roles }
  var app = App.new(part, list, options.pace, Random.below(Int.max_value()))
  ending = run_on_screen(edit app) catch e {
    return io.report(1, "cue: can't use the terminal: {e}")
  }

  match ending {
    :quit => 0
    :interrupted => 130  // as a shell reports Ctrl-C
  }
}
