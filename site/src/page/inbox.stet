// The world belongs to the task that plays it, so handlers leave their commands for that task here.
import ../world { Command, World }

var commands: List<Command> = []

// Whether a drag has ended or a button has been pressed, since that task last looked.
pub var has_finished = false

// For a command that's complete in itself, such as a button's.
pub fn ask(take command: Command) {
  @commands.push(command)
  finish()
}

// For one step of a drag, which isn't complete until `finish`.
pub fn ask_in_drag(take command: Command) { @commands.push(command) }

pub fn finish() { @has_finished = true }

pub fn take_finished() -> Bool { replace(edit @has_finished, false) }

pub fn deliver_to(edit world: World) {
  if not @commands.is_empty() {
    for command in replace(edit @commands, []) { world.obey(command) }
  }

  // Skip's button goes by the plan, and has to keep up even while no frames are played.
  world.replan()
}
