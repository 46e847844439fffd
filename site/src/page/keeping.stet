// Keeps a person's work in the browser. It's one file, so it's saved whole or not at all, and a
// long painting isn't held to the 5 MB that a site's texts share.
import ../work { Work }

pub const file_name = "work"

table Trouble | message: Str {
  unopened    | "Your saved work couldn't be opened, so changes here won't be saved. Reload to try again."
  damaged     | "Your saved work couldn't be read."
  unsaved     | "Your work couldn't be saved."
}

var trouble: Trouble? = none

// A test can't make the browser fail a read, so reads go through a port that it can replace.
pub port Shelf {
  fetch() within forever -> found(List<u8>) | missing | failed
}

pub data BrowserShelf {}

pub BrowserShelf is Shelf {
  fn fetch(self) -> Shelf.fetch {
    // A read that fails at either step is never passed off as an answer.
    claim if result is :missing { Storage.get_file returned :missing }
    claim if result is :found(bytes) { Files.read_bytes returned some(bytes) }

    match await Storage.get_file(file_name) {
      :found(file) => if await Files.read_bytes(file) is some(bytes) {
        :found(bytes)
      } else {
        :failed
      }
      :missing => :missing
      :failed(_) => :failed
    }
  }
}

// It's `unknown` if the browser failed the read. Sound work may be there all the same.
pub type Kept = work(Work) | nothing | damaged | unknown

pub fn load() -> Kept {
  kept: Kept = match await Shelf.fetch() {
    :found(bytes) => if work.decode(bytes) is some(found) { :work(found) } else { :damaged }
    :missing => :nothing
    else => :unknown
  }

  if kept is :damaged { @trouble = :damaged }
  if kept is :unknown { @trouble = :unopened }
  kept
}

// A tab's writes happen in order, so only the outcome of the last one matters.
pub action save(encoded: List<u8>) {
  restart if running

  file = Files.from_bytes(file_name, "application/octet-stream", encoded)
  is_saved = await Storage.set_file(file_name, file)
  @trouble = if is_saved { none } else { :unsaved }
}

pub view Notice() {
  if @trouble is some(trouble) { <p class="notice" role="alert">{trouble.message}</p> }
}
