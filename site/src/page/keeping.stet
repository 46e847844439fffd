// Keeps a person's work in the browser. It's one file, so it's saved whole or not at all, and a
// long painting isn't held to the 5 MB that a site's texts share.
import ../work { Work }

pub const file_name = "work"

table Trouble | message: Str {
  unreadable  | "Your saved work couldn't be read."
  unsaved     | "Your work couldn't be saved."
}

var trouble: Trouble? = none

// It's none on a first visit, and if what was kept can't be read.
pub fn load() -> Work? {
  kept = match await Storage.get_file(file_name) {
    :missing => return none
    :found(file) => await Files.read_bytes(file)
    :failed(_) => none
  }

  found = if kept is some(bytes) { work.decode(bytes) } else { none }
  if found is none { @trouble = :unreadable }
  found
}

// A tab's writes happen in order, so only the outcome of the last one matters.
pub action save(encoded: List<u8>) {
  restart if running

  file = Files.from_bytes(file_name, "application/octet-stream", encoded)
  is_saved = await Storage.set_file(file_name, file)
  @trouble = if is_saved { none } else { :unsaved }
}

pub view Notice() {
  if @trouble is some(trouble) { <p class="notice" role="alert">{trouble.message}</p> }
}
