// The variables by which a solver, and the commands that it runs, know which attempt they're in.
import exec
import io
import settings
import ./group { Group, Launch }
import ./ledger { Attempt }

pub fn for_solver(group: Group, name: Str, launch: Launch) -> List<exec.Variable> {
  // The paths are absolute, since a solver may change its working folder.
  checkpoint: Text = if launch.checkpoint is some(path) { io.real_path(path) } else { "" }
  [
    exec.Variable { name: "TOGETHER_GROUP", value: io.real_path(group.top) },
    exec.Variable { name: "TOGETHER_GROUP_ID", value: group.id() },
    exec.Variable { name: "TOGETHER_SOLVER", value: name },
    exec.Variable { name: "TOGETHER_ATTEMPT", value: "{launch.attempt.number}" },
    exec.Variable { name: "TOGETHER_CHECKPOINT", value: checkpoint },
  ]
}

fn unset(variable: Literal) -> settings.Invalid {
  settings.invalid(variable, "isn't set: this command is for a solver under `together run`")
}

pub fn caller() -> (Group, Attempt) {
  top = settings.path("TOGETHER_GROUP") else fail unset("TOGETHER_GROUP")
  id = settings.text("TOGETHER_GROUP_ID") else fail unset("TOGETHER_GROUP_ID")
  name = settings.text("TOGETHER_SOLVER") else fail unset("TOGETHER_SOLVER")
  number = settings.int("TOGETHER_ATTEMPT", 1, Size.largest()) else fail unset("TOGETHER_ATTEMPT")
  group = Group.open(top)
  group.check_id(id)
  attempt = Attempt { solver: group.find(name), number }
  (group, attempt)
}
