// The world belongs to the task that plays it, so handlers leave their commands for that task here.
import ../world { Command }

var commands: List<Command> = []

// Whether a drag has ended or a button has been pressed, since that task last looked.
pub var has_finished = false

// For a command that's complete in itself, such as a button's.
pub fn ask(take command: Command) {
  @commands.push(command)
  finish()
}

// For one step of a drag, which isn't complete until `finish`.
pub fn ask_in_drag(take command: Command) { @commands.push(command) }

pub fn finish() { @has_finished = true }

pub fn take_finished() -> Bool { replace(edit @has_finished, false) }

pub fn take_commands() -> List<Command> {
  if @commands.is_empty() { [] } else { replace(edit @commands, []) }
}
