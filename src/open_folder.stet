// A folder that's kept open. What's in it is reached through its handle, so that still works after
// the user has moved it, and never touches another folder that has been put at its path.
import file_details
import io
import system

// Where a folder belongs. `text` is that path as it's written in JSON and in messages.
pub data Location { path: Path, text: Text }

pub fn Location.inside(parent: Setting, name: Str) -> Location {
  Location { path: "{parent}/{name}", text: "{parent.trim_suffix("/")}/{name}" }
}

pub data OpenFolder { handle: io.Folder, location: Location }

// Makes a folder called `name` inside this one, and moves it to `location`. It's opened before it's
// moved, so what's opened can't be a folder that someone else put there.
pub fn OpenFolder.create_and_move(self, name: Str, location: Location) -> OpenFolder {
  @handle.make_folders(name, durable: false)
  created = OpenFolder { handle: known_as(location.text, @handle.subfolder(name)), location }
  created.move_into_place(from: "{@location.path}/{name}")
  created
}

// A handle's errors give the path that it was opened by, even after the folder has been moved from
// there. This has them give `path` instead, which is where the user will find it.
fn known_as(path: Str, take handle: io.Folder) -> io.Folder {
  file_details.folder_of(io.File.of(handle.into_handle(), path))
}

// Fails with :exists if anything is at its path. The check and the move are one step, so only one
// run can succeed.
fn OpenFolder.move_into_place(self, from: Path) {
  claim if fails { OpenFolder.remove_if_empty called }

  {
    io.rename_new(from, @location.path, durable: false)
    io.sync_parent(@location.path)
  } catch e {
    clean_up(() => @remove_if_empty())
    fail e
  }
}

// While a folder is open, no other gets its inode, even if it has been removed.
pub fn OpenFolder.is_at_its_path(self) -> Bool {
  (some(found), some(opened)) =
    (io.stat_no_follow(@location.path), @handle.stat()) else return false
  found.is_same_file(opened)
}

pub fn OpenFolder.has_file(self, name: Str) -> Bool {
  claim if succeeds and result {
    any io.Folder.stat(_, _) returned some(found) { found.kind is :file }
  }

  @handle.stat(name) is some(found) and found.kind is :file
}

// A folder that has been removed has none.
pub fn OpenFolder.entries(self) -> List<io.Entry> {
  @handle.list() catch io.Error { reason: :missing, .. } { [] }
}

// If a file can't be removed, it goes on with the rest, and then fails.
pub fn OpenFolder.remove_files(self) {
  // Even an empty folder is left, since it may be that of a run that's measuring.
  claim before io.Folder.remove(_, name, _) {
    any OpenFolder.entries(_) returned found {
      any entry in found { entry.name == name and entry.stat.kind is not :folder }
    }
  }

  var failure: io.Error? = none
  for entry in @entries() {
    if entry.stat.kind is :folder { continue }
    @handle.remove(entry.name, durable: false) catch e { failure = failure else e }
  }

  if failure is some(first) { fail first }
}

// A folder can only be removed by its path, so one that has been moved is left.
pub fn OpenFolder.remove_if_empty(self) {
  claim before io.remove_folder_if_empty(removed, _) {
    identical(removed, @location.path) and last OpenFolder.is_at_its_path returned true
  }

  if @is_at_its_path() and not io.remove_folder_if_empty(@location.path, durable: false) {
    path = system.unquoted_line(@location.text)
    Log.line("mastering: {path} stays, since it has other folders in it")
  }
}

// Undoes the making of a folder, even after a signal. It only warns if that fails, so as not to
// hide the failure that led to it.
pub fn clean_up(remove: fn() fails io.Error) {
  as_cleanup(remove) catch e { Log.line("mastering: couldn't remove the run's folder: {e}") }
}
