// The two folders that a run makes in --out. Here a name is one part of a path.
//
// The run's own folder is for its finished pieces. It's always new, so the run can't overwrite the
// pieces in an earlier joining list, or take another run's file for its own helper's. The user may
// give its name to another run at any time, so it's kept open.
//
// A helper has to be given a path, and may outlive the run. So it writes in the work folder, whose
// name is never used again.
import file_details
import io
import system
import uuid
import ./open_folder { Location, OpenFolder }
import ./span { Span }

pub type RunFolders { own: OpenFolder, work: OpenFolder }

// The run's folder is no longer at its path.
pub data Lost { path: Text }

// Pieces that were finished are no longer files in the run's folder.
pub data Missing { files: List<Text> }

// The folder for the run would be inside another run's work folder, and be removed with that.
pub data InWorkFolder {}

// No run's name begins like this.
const work_prefix = ".work-"

fn is_work_folder(name: Str) -> Bool {
  name.starts_with(work_prefix) and uuid.parse(name.last_bytes(36)) is not none
}

// A name that the user chose for a run. It can't lead out of the folder that it's in.
pub type RunName = Text
  where is_run_name(it),
    "has to be 1 to 64 ASCII letters, digits, '-', '_' or '.', and begin with a letter or a digit"

fn is_run_name(text: Str) -> Bool {
  claim if result {
    text != "" and text != "." and text != ".." and not text.bytes.has('/')
  }

  1 <= text.size <= 64
    and (text[0].is_letter() or text[0].is_digit())
    and text.bytes.all(byte => byte.is_letter() or byte.is_digit() or byte is '-' | '_' | '.')
}

// Fails with :exists if the name is taken.
pub fn RunFolders.create_in(out: Setting, chosen: RunName?) -> RunFolders {
  // This very call made the work folder, and took a name that was free, so they're no other run's.
  claim if succeeds {
    (any file_details.make_folder(made, _, _) returned _ {
      identical(made, result.work.location.path)
    }) and any io.rename_new(_, taken, _) returned _ { identical(taken, result.own.location.path) }
  }

  // If it fails after making the work folder, it tries to remove that, and no other tree.
  claim after file_details.make_folder(made, _, _) returned _ {
    succeeds or io.remove_tree(made) called
  }

  claim before io.remove_tree(removed, _) {
    any file_details.make_folder(made, _, _) returned _ { identical(made, removed) }
  }

  id = uuid.v4(Random.bytes(16))
  name = chosen else "run-{id}"
  work_location = Location.inside(out, "{work_prefix}{name}-{id}")
  prepare_out(out)
  file_details.make_folder(work_location.path, 0o777, durable: false)

  {
    work = OpenFolder {
      handle: io.Folder.open_to_edit(work_location.path),
      location: work_location,
    }

    RunFolders { own: work.create_and_move(name, Location.inside(out, name)), work }
  } catch e {
    open_folder.clean_up(() => io.remove_tree(work_location.path, durable: false))
    fail e
  }
}

// Makes --out if it's missing, and fails if a run can't be put in it.
fn prepare_out(out: Setting) {
  // The pieces' paths are sent as JSON, which can't hold bytes that aren't UTF-8.
  text = out.trim_suffix("/")
  if system.raw_name_bytes(text) != text.bytes { fail io.error("{out}", :not_utf8) }
  io.make_folders("{out}")
  if io.real_path("{out}").split('/').any(is_work_folder) { fail InWorkFolder {} }
}

fn file_name(kept: Span) -> Text { "{kept.start}-{kept.end}.wav" }

// Returns the path that the joining list gives for a piece.
pub fn RunFolders.listed_path(self, kept: Span) -> Text { "{@own.location.text}/{file_name(kept)}" }

// Returns the path to which a helper is to write a piece.
pub fn RunFolders.work_path(self, kept: Span) -> Text { "{@work.location.text}/{file_name(kept)}" }

// No piece's file can replace another's, or be discarded in its place.
pub proof fn paths_differ(folders: RunFolders, a: Span, b: Span) {
  require a != b
  claim folders.listed_path(a) != folders.listed_path(b)
  claim folders.work_path(a) != folders.work_path(b)
}

// Whether `file` is the path of a piece that's directly inside the run's own folder.
pub spec fn RunFolders.is_parent_of(self, file: Str) -> Bool {
  any kept: Span { file == "{@own.location.text}/{kept.start}-{kept.end}.wav" }
}

// Moves a piece that a helper wrote into the run's folder. Returns false if there's no such file.
pub fn RunFolders.collect(self, kept: Span) -> Bool {
  claim if succeeds and result {
    OpenFolder.has_file(@work, file_name(kept)) returned true and io.Folder.rename returned _
  }

  @check_not_lost()
  if not @work.has_file(file_name(kept)) { return false }
  @work.handle.rename(file_name(kept), file_name(kept), durable: false, into: @own.handle)
  true
}

pub fn RunFolders.discard(self, kept: Span) { @work.handle.remove(file_name(kept), durable: false) }

// Whether a piece was found to be a file in the run's folder.
pub spec fn RunFolders.still_had(self, kept: Span) -> Bool {
  OpenFolder.has_file(@own, file_name(kept)) returned true
}

// Leaves just the run's folder, once every piece has been collected, and sees that all are in it.
pub fn RunFolders.finish(self, listed: [Span]) {
  claim if succeeds {
    io.Folder.sync returned _ and last OpenFolder.is_at_its_path returned true
  }

  claim if succeeds {
    every kept in listed { @still_had(kept) }
  }

  // A helper can only sync the name that a piece had in the work folder.
  @own.handle.sync()
  @remove_work(durable: true)

  var missing = List<Text>()
  for i, kept in listed {
    invariant if missing.is_empty() {
      every found in listed[..i] { @still_had(found) }
    }

    if not @own.has_file(file_name(kept)) { missing.push(@listed_path(kept)) }
  }

  // If the whole folder is gone, that's the thing to report.
  @check_not_lost()
  if not missing.is_empty() { fail Missing { files: missing } }
}

// Removes the work folder, and the run's own unless it has other folders in it, or has been moved.
// Its files are removed in any case.
pub fn RunFolders.remove(self) {
  @remove_work(durable: false)
  @own.remove_files()
  @own.remove_if_empty()
}

// If this goes wrong it only warns, since a stray file isn't worth losing the finished pieces for.
fn RunFolders.remove_work(self, durable: Bool) {
  claim before io.remove_tree(removed, _) { identical(removed, @work.location.path) }
  claim before io.Folder.remove_tree(inside, _, _) { identical(inside, @work.handle) }

  {
    io.remove_tree(@work.location.path, durable)

    // It's still there if all of --out has been moved.
    for entry in @work.entries() { @work.handle.remove_tree(entry.name, durable) }
  } catch e {
    Log.line("mastering: couldn't remove the work folder: {e}")
  }
}

fn RunFolders.check_not_lost(self) {
  if not @own.is_at_its_path() { fail Lost { path: @own.location.text } }
}
