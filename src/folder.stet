// The folder for one run's pieces. Each run makes a new one, so it can't overwrite the pieces that
// an earlier joining list names, or take another run's file for its own helper's.
import file_details
import io
import system
import uuid
import ./span { Span }

pub type Folder { path: Path, name: Text }

// A name that the user chose for a run. It can't lead out of the folder that it's in.
pub type RunName = Text
  where is_run_name(it),
    "has to be 1 to 64 ASCII letters, digits, '-', '_' or '.', and begin with a letter or a digit"

fn is_run_name(text: Str) -> Bool {
  claim if result {
    text != "" and text != "." and text != ".." and not text.bytes.has('/')
  }

  1 <= text.size <= 64
    and (text[0].is_letter() or text[0].is_digit())
    and text.bytes.all(byte => byte.is_letter() or byte.is_digit() or byte is '-' | '_' | '.')
}

// Fails with :exists if the name is taken.
pub fn Folder.create_in(parent: Setting, chosen: RunName?) -> Folder {
  // This very call made the folder, so it's no other run's.
  claim if succeeds {
    any file_details.make_folder(made, _, _) returned _ { identical(made, result.path) }
  }

  // If it fails after making the folder, it tries to remove that, and it removes nothing else.
  claim after file_details.make_folder(made, _, _) returned _ { succeeds or io.remove(made) called }
  claim before io.remove(removed, _) {
    any file_details.make_folder(made, _, _) returned _ { identical(made, removed) }
  }

  run = chosen else "run-{uuid.v4(Random.bytes(16))}"
  path: Path = "{parent}/{run}"
  name = "{parent.trim_suffix("/")}/{run}"

  // The name is sent as JSON, which can't hold bytes that aren't UTF-8.
  if system.raw_name_bytes(name) != name.bytes { fail io.error("{parent}", :not_utf8) }
  io.make_folders("{parent}")
  make_new_folder(path)
  Folder { path, name }
}

// Fails if anything has that name. Making a folder is one step, so only one run can get it.
fn make_new_folder(path: Path) {
  file_details.make_folder(path, 0o777, durable: false)

  // The sync is a step of its own, so that if it fails, the folder is known to be this run's.
  io.sync_parent(path) catch e {
    as_cleanup(() => io.remove(path, durable: false)) catch left {
      Log.line("mastering: couldn't remove the run's folder: {left}")
    }

    fail e
  }
}

// Returns the name by which the helper and the joining list know a piece's file.
pub fn Folder.name_for(self, kept: Span) -> Text { "{@name}/{file_name(kept)}" }

// Whether `file` is the name of a piece that's directly inside it.
pub spec fn Folder.is_parent_of(self, file: Str) -> Bool {
  any kept: Span { file == "{@name}/{kept.start}-{kept.end}.wav" }
}

pub fn Folder.has(self, kept: Span) -> Bool {
  claim if succeeds and result {
    any io.stat(_) returned some(found) { found.kind is :file }
  }

  io.stat("{@path}/{file_name(kept)}") is some(found) and found.kind is :file
}

pub fn Folder.discard(self, kept: Span) { io.remove("{@path}/{file_name(kept)}", durable: false) }

pub fn Folder.remove(self) {
  claim before io.remove_tree(removed, _) { identical(removed, @path) }

  io.remove_tree(@path, durable: false)
}

// No piece's file can replace another's, or be discarded in its place.
pub proof fn names_differ(folder: Folder, a: Span, b: Span) {
  require a != b
  claim folder.name_for(a) != folder.name_for(b)
}

fn file_name(kept: Span) -> Text { "{kept.start}-{kept.end}.wav" }
