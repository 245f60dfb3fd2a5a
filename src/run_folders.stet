// The folder for one run's pieces. Each run makes a new one, so it can't overwrite the pieces that
// an earlier joining list names, or take another run's file for its own helper's.
//
// The user may give the folder's name to another run at any time. So the folder is kept open, and
// what's in it is only reached that way. A helper has to be given a path, and may outlive the run,
// so it writes in a work folder beside this one, whose name is never used again.
import file_details
import io
import system
import uuid
import ./span { Span }

pub type RunFolders { own: Place, work: Place }

// An open folder, with the path that it was given, and that path as JSON has it.
data Place { opened: io.Folder, path: Path, name: Text }

// The run's folder no longer has its name.
pub data Lost { path: Text }

// Pieces that were finished are no longer files in the run's folder.
pub data Missing { files: List<Text> }

// The folder for the run would be inside another run's work folder, and be removed with that.
pub data InWorkFolder {}

// No run's name begins like this.
const work_prefix = ".work-"

fn is_work_folder(name: Str) -> Bool {
  name.starts_with(work_prefix) and uuid.parse(name.last_bytes(36)) is not none
}

// A name that the user chose for a run. It can't lead out of the folder that it's in.
pub type RunName = Text
  where is_run_name(it),
    "has to be 1 to 64 ASCII letters, digits, '-', '_' or '.', and begin with a letter or a digit"

fn is_run_name(text: Str) -> Bool {
  claim if result {
    text != "" and text != "." and text != ".." and not text.bytes.has('/')
  }

  1 <= text.size <= 64
    and (text[0].is_letter() or text[0].is_digit())
    and text.bytes.all(byte => byte.is_letter() or byte.is_digit() or byte is '-' | '_' | '.')
}

// Fails with :exists if the name is taken.
pub fn RunFolders.create_in(parent: Setting, chosen: RunName?) -> RunFolders {
  // This very call made the work folder, and took a name that was free, so they're no other run's.
  claim if succeeds {
    (any file_details.make_folder(made, _, _) returned _ { identical(made, result.work.path) })
      and any io.rename_new(_, taken, _) returned _ { identical(taken, result.own.path) }
  }

  // If it fails after making the work folder, it tries to remove that, and no other tree.
  claim after file_details.make_folder(made, _, _) returned _ {
    succeeds or io.remove_tree(made) called
  }

  claim before io.remove_tree(removed, _) {
    any file_details.make_folder(made, _, _) returned _ { identical(made, removed) }
  }

  id = uuid.v4(Random.bytes(16))
  run = chosen else "run-{id}"
  work = "{work_prefix}{run}-{id}"
  path: Path = "{parent}/{run}"
  work_path: Path = "{parent}/{work}"
  out = parent.trim_suffix("/")

  // The names are sent as JSON, which can't hold bytes that aren't UTF-8.
  if system.raw_name_bytes(out) != out.bytes { fail io.error("{parent}", :not_utf8) }
  io.make_folders("{parent}")
  if io.real_path("{parent}").split('/').any(is_work_folder) { fail InWorkFolder {} }
  file_details.make_folder(work_path, 0o777, durable: false)

  {
    // The run's folder is opened before it gets its name, so what's opened can't be another run's.
    outer = io.Folder.open_to_edit(work_path)
    outer.make_folders(run, durable: false)
    name = "{out}/{run}"
    own = Place { opened: known_as(name, outer.subfolder(run)), path, name }
    own.take_name(from: "{work_path}/{run}")
    RunFolders { own, work: Place { opened: outer, path: work_path, name: "{out}/{work}" } }
  } catch e {
    clean_up(() => io.remove_tree(work_path, durable: false))
    fail e
  }
}

// Changes what an open folder is called in its errors.
fn known_as(name: Str, take opened: io.Folder) -> io.Folder {
  file_details.folder_of(io.File.of(opened.into_handle(), name))
}

// Fails if anything has that name. The check and the move are one step, so only one run can get it.
fn Place.take_name(self, from: Path) {
  claim if fails { Place.free_name called }

  {
    io.rename_new(from, @path, durable: false)
    io.sync_parent(@path)
  } catch e {
    clean_up(() => @free_name())
    fail e
  }
}

// Removes the folder if it's empty, and still has its name.
fn Place.free_name(self) {
  claim before io.remove_folder_if_empty(removed, _) {
    identical(removed, @path) and last Place.is_at_its_path returned true
  }

  if @is_at_its_path() and not io.remove_folder_if_empty(@path, durable: false) {
    Log.line("mastering: {system.unquoted_line(@name)} stays, since it has other folders in it")
  }
}

fn clean_up(remove: fn() fails io.Error) {
  as_cleanup(remove) catch e { Log.line("mastering: couldn't remove the run's folder: {e}") }
}

// Returns the name by which the joining list knows a piece's file.
pub fn RunFolders.listed_path(self, kept: Span) -> Text { "{@own.name}/{file_name(kept)}" }

// Returns the name of the file to which a helper is to write a piece.
pub fn RunFolders.work_path(self, kept: Span) -> Text { "{@work.name}/{file_name(kept)}" }

// Whether `file` is the name of a piece that's directly inside it.
pub spec fn RunFolders.is_parent_of(self, file: Str) -> Bool {
  any kept: Span { file == "{@own.name}/{kept.start}-{kept.end}.wav" }
}

// Moves a piece that a helper wrote into the run's folder. Returns false if there's no such file.
pub fn RunFolders.collect(self, kept: Span) -> Bool {
  claim if succeeds and result {
    Place.has(@work, kept) returned true and io.Folder.rename returned _
  }

  @check_name()
  if not @work.has(kept) { return false }
  @work.opened.rename(file_name(kept), file_name(kept), durable: false, into: @own.opened)
  true
}

pub fn RunFolders.discard(self, kept: Span) { @work.opened.remove(file_name(kept), durable: false) }

// Whether a piece was found to be a file in the run's folder.
pub spec fn RunFolders.still_had(self, kept: Span) -> Bool { Place.has(@own, kept) returned true }

// Leaves just the run's folder, once every piece has been collected, and sees that all are in it.
pub fn RunFolders.finish(self, listed: [Span]) {
  claim if succeeds {
    io.Folder.sync returned _ and last Place.is_at_its_path returned true
  }

  claim if succeeds {
    every kept in listed { @still_had(kept) }
  }

  // A helper can only sync the name that a piece had in the work folder.
  @own.opened.sync()
  @remove_work(durable: true)

  var missing = List<Text>()
  for i, kept in listed {
    invariant if missing.is_empty() {
      every found in listed[..i] { @still_had(found) }
    }

    if not @own.has(kept) { missing.push(@listed_path(kept)) }
  }

  // If the whole folder is gone, that's the thing to report.
  @check_name()
  if not missing.is_empty() { fail Missing { files: missing } }
}

// Removes the work folder, and the run's own unless it has other folders in it, or has been moved.
// Its files are removed in any case.
pub fn RunFolders.remove(self) {
  @remove_work(durable: false)
  @own.remove_files()
  @own.free_name()
}

// If this goes wrong it only warns, since a stray file isn't worth losing the finished pieces for.
fn RunFolders.remove_work(self, durable: Bool) {
  claim before io.remove_tree(removed, _) { identical(removed, @work.path) }
  claim before io.Folder.remove_tree(inside, _, _) { identical(inside, @work.opened) }

  {
    io.remove_tree(@work.path, durable)

    // It's still there if all of --out has been moved.
    for entry in @work.entries() { @work.opened.remove_tree(entry.name, durable) }
  } catch e {
    Log.line("mastering: couldn't remove the work folder: {e}")
  }
}

fn RunFolders.check_name(self) {
  if not @own.is_at_its_path() { fail Lost { path: @own.name } }
}

// While a folder is open, no other gets its inode, even if it has been removed.
fn Place.is_at_its_path(self) -> Bool {
  (some(named), some(opened)) = (io.stat_no_follow(@path), @opened.stat()) else return false
  named.is_same_file(opened)
}

fn Place.has(self, kept: Span) -> Bool {
  claim if succeeds and result {
    any io.Folder.stat(_, _) returned some(found) { found.kind is :file }
  }

  @opened.stat(file_name(kept)) is some(found) and found.kind is :file
}

// A folder that has been removed has none.
fn Place.entries(self) -> List<io.Entry> {
  @opened.list() catch io.Error { reason: :missing, .. } { [] }
}

// If a file can't be removed, it goes on with the rest, and then fails.
fn Place.remove_files(self) {
  // Even an empty folder is left, since it may be that of a run that's measuring.
  claim before io.Folder.remove(_, name, _) {
    any Place.entries(_) returned found {
      any entry in found { entry.name == name and entry.stat.kind is not :folder }
    }
  }

  var failure: io.Error? = none
  for entry in @entries() {
    if entry.stat.kind is :folder { continue }
    @opened.remove(entry.name, durable: false) catch e { failure = failure else e }
  }

  if failure is some(first) { fail first }
}

// No piece's file can replace another's, or be discarded in its place.
pub proof fn paths_differ(folder: RunFolders, a: Span, b: Span) {
  require a != b
  claim folder.listed_path(a) != folder.listed_path(b)
  claim folder.work_path(a) != folder.work_path(b)
}

fn file_name(kept: Span) -> Text { "{kept.start}-{kept.end}.wav" }
