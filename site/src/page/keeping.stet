// Keeps a person's work in the browser. It's one file, so it's saved whole or not at all, and a
// long painting isn't held to the 5 MB that a site's texts share.
import ../work { Work }
import ../world { World }
import ./inbox

pub const file_name = "work"

table Trouble | message: Str {
  failed_read | "Your saved work couldn't be opened, so changes here won't be saved. Reload to try again."
  damaged     | "Your saved work couldn't be read."
  failed_save | "Your work couldn't be saved."
}

var trouble: Trouble? = none

pub view Notice() {
  if @trouble is some(trouble) { <p class="notice" role="alert">{trouble.message}</p> }
}

// ## Reading

// A test can't make the browser fail a read, so reads go through a port that it can replace.
pub port Shelf {
  fetch() within forever -> found(List<u8>) | missing | failed_read
}

pub data BrowserShelf {}

pub BrowserShelf is Shelf {
  fn fetch(self) -> Shelf.fetch {
    // A read that fails at either step is never passed off as an answer.
    claim if result is :missing { Storage.get_file returned :missing }
    claim if result is :found(bytes) { Files.read_bytes returned some(bytes) }

    match await Storage.get_file(file_name) {
      :found(file) => if await Files.read_bytes(file) is some(bytes) {
        :found(bytes)
      } else {
        :failed_read
      }
      :missing => :missing
      :failed(_) => :failed_read
    }
  }
}

// After a `failed_read`, sound work may be there all the same.
pub type Kept = work(Work) | missing | damaged | failed_read

pub fn load() -> Kept {
  kept: Kept = match await Shelf.fetch() {
    :found(bytes) => if work.decode(bytes) is some(found) { :work(found) } else { :damaged }
    :missing => :missing
    else => :failed_read
  }

  if kept is :damaged { @trouble = :damaged }
  if kept is :failed_read { @trouble = :failed_read }
  kept
}

// ## Saving

// `changes_saved` is the world's count of changes as of the last save.
pub type Saver { has_failed_read: Bool, changes_saved: Int = 0 }

pub fn Saver.new(kept: Kept) -> Saver { Saver { has_failed_read: kept is :failed_read } }

// The work is saved once the person has finished something, if there's a change to save and that
// can't replace work which this tab was unable to read.
pub fn Saver.save_if_due(edit self, world: World) {
  if inbox.take_finished() and world.changes != @changes_saved and not @has_failed_read {
    @changes_saved = world.changes
    save(world.work().encode())
  }
}

// A tab's writes happen in order, so only the outcome of the last one matters.
action save(encoded: List<u8>) {
  restart if running

  file = Files.from_bytes(file_name, "application/octet-stream", encoded)
  is_saved = await Storage.set_file(file_name, file)
  @trouble = if is_saved { none } else { :failed_save }
}
