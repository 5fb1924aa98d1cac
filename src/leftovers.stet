// Clears away the unfinished sheets that stopped runs left in a folder.
//
// `file_changes.remove_temps` would also take the files that other programs left.
import file_trees
import io
import system { Disk }
import ./sheet_name

// Until it's saved, std calls a file .NAME.TAG.saving~, with no more of its name than this.
const longest_kept_name = 222

// A run has a lock on this byte of each sheet that it's still writing.
const in_use_byte = 1 << 62

fn is_unfinished_sheet(name: Str) -> Bool {
  if not file_trees.is_unfinished(name) { return false }
  tagged = name.strip_prefix(".")?.strip_suffix(".saving~") else return false
  kept = tagged.cut_last('.').0
  sheet_name.is_whole(kept) or kept.size == longest_kept_name and sheet_name.is_start(kept)
}

// A run that couldn't lock the folder may be writing this file, or may just have put a new one in
// its place. So it has to be locked, and still have its name, when it's removed.
fn remove_if_abandoned(folder: io.Folder, name: Str) {
  file = folder.open(name)
  if Disk.lock(file.handle, in_use_byte, 1, :shared) is :failed(reason) { fail file.error(reason) }
  if folder.stat(name) is some(named) and named.is_same_file(file.stat()) {
    folder.remove(name, durable: false)
  }
}

// Call this only during a turn. The removals last once the folder is synced.
pub fn clear(folder: io.Folder) {
  claim before io.Folder.remove(_, name, _) { is_unfinished_sheet(name) }

  names = folder.list_names() catch io.Error { reason: :denied | :unsupported, .. } { return }
  for name in names {
    if not is_unfinished_sheet(name) { continue }
    remove_if_abandoned(folder, name) catch e {
      match e.reason {
        :busy | :missing => {}  // It's in use, or has just been finished.
        :is_folder | :link | :not_file => {}  // It only has a sheet's name.
        :denied | :unsupported => {}  // It's another user's, or the disk can't say if it's in use.
        else => fail e
      }
    }
  }
}
