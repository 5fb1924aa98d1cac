// Has the runs that write to one folder take turns.
import io

// The turn lasts until the lock is dropped, or the run is killed. The lock is on the folder itself,
// so it's the same by any path, and needs no file. Returns none if the folder can't be locked, as
// when this user can't list it or its disk has no locks.
pub fn wait_for_turn(folder: io.Folder) -> io.Lock? {
  folder.lock() catch io.Error { reason: :denied | :unsupported | :invalid, .. } { return none }
}
