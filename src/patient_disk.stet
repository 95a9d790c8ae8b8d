// Keeps an upload from being refused for a sync that was only slow.
//
// The library gives the sync of an upload's folder 5 s. After thinning, the store compacts its
// journal, which blocks a core for six syncs. On a very slow disk, that uses up those 5 s.
import system { Disk, OpenFile }
import tasks

// This is as long as the library waits for the sync of the picture itself.
const extra_wait = 1m

pub data PatientDisk {}

pub PatientDisk is Disk {
  // A sync goes on after its wait has timed out, and a second call says how it ended.
  fn sync_yielding(self, file: OpenFile, whole: Bool) -> Disk.sync_yielding {
    outcome = Disk.sync_yielding(file, whole)
    if outcome is not :timed_out { return outcome }
    tasks.uncanceled(extra_wait, () => Disk.sync_yielding(file, whole))
  }

  forward open, open_like, open_to_change, open_above, save_target, draft, draft_in_turn, draft_like
  forward create_to_replace, publish, copy_range, read_at, read_at_yielding, write_at, sync, resize
  forward reserve, truncate_and_reopen, size, stat_file, lock, is_locked, sync_parent, unlink
  forward keep_open, free_space, close, real_path
}
