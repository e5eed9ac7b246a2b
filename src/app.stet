// Which screen is showing, and what the actor can do there. This module doesn't draw or read keys.
import ./script { Role, Script }

pub data App {
  script: Frozen<Script>,
  roles: List<Role> = [],
  // The highlighted row of the list of roles.
  selected_role: Role = 0,
}

pub fn App.new(take script: Script) -> App { App { script: Frozen.of(script) } }

pub fn App.toggle_role(edit self) {
  if @roles.find(@selected_role) is some(at) {
    _ = @roles.remove(at)
  } else {
    @roles.push(@selected_role)
  }
}
