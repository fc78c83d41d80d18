// A sign tells other processes what this one is doing. It's a lock on one byte of a file, so it
// can't outlive those who have the file open, and it can be raised on a full disk. Looking at one
// takes only the right to read, and disturbs nobody.
import io
import system { OpenFile }

// Each has the byte at its position here, so add new ones at the end. Only an earlier release
// raises `unsaved`, which means `stalled`.
pub type Sign = running | sending | attempt | stalled | unsaved

// The lock is a shared one, since anyone who may read the file could keep an exclusive one out.
pub fn raise(file: OpenFile, sign: Sign) { set(file, sign, :shared) }

pub fn lower(file: OpenFile, sign: Sign) { show(file, sign, false) }

// A failure here is only logged.
pub fn show(file: OpenFile, sign: Sign, is_up: Bool) {
  set(file, sign, if is_up { :shared } else { :unlock }) catch e { Log.line("{e}") }
}

fn set(file: OpenFile, sign: Sign, mode: system.Lock) {
  if Disk.lock(file, Int(sign), 1, mode) is :failed(reason) { fail failure(sign, reason) }
}

pub fn is_raised(file: OpenFile, sign: Sign) -> Bool {
  match Disk.is_locked(file, Int(sign), 1) {
    :locked => true
    :unlocked => false
    :failed(reason) => fail failure(sign, reason)
  }
}

fn failure(sign: Sign, reason: system.FsError) -> io.Error {
  io.Error { path: "the lock that says {sign.name}", reason }
}
