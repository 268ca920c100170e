// The files that the user names. No other module touches the disk.
import io
import system
import ./file_format { Fault }
import ./work { Work }

const max_bytes = 1_000_000

// A file as it was when it was saved or opened.
pub data KnownFile { name: Text, bytes: List<u8> }

// The reason is for the user, and leaves out the file's name.
pub data Failure { reason: Text }

// Saving would replace a file, and the user has to agree to that.
pub data NameTaken {}

// A name only ever comes from the keyboard or the command line, so it may lead anywhere.
fn path_of(name: Str) -> Path { system.any_path(name) }

// Anything but an ordinary file is refused. A pipe would freeze the screen, and a device wouldn't
// keep what was saved.
fn check_kind(path: Path) {
  found = io.stat(path) else return
  if found.kind is :folder { fail io.error(path, :is_folder) }
  if found.kind is not :file { fail io.error(path, :not_file) }
}

fn read(path: Path) -> List<u8> {
  check_kind(path)
  io.read(path, max_bytes)
}

fn failure(error: io.Error) -> Failure {
  Failure {
    reason: if error.reason is :not_file { "it isn't an ordinary file" } else { "{error.reason}" },
  }
}

pub fn open(name: Str) -> (Work, KnownFile) {
  claim if succeeds { result.0.is_sound() }
  claim never uses files except [files.read]

  bytes = read(path_of(name)) catch e {
    fail if e.reason is :too_large { Failure { reason: "it's over 1 MB" } } else { failure(e) }
  }

  work = file_format.parse(bytes) catch Fault(fault) { fail Failure { reason: fault.text() } }
  (work, KnownFile { name, bytes })
}

// This goes by the bytes, since an edit can leave a file's size and time as they were.
fn KnownFile.is_unchanged_at(self, path: Path) -> Bool {
  // If there's no telling, the user is asked.
  (io.is_same_file(path, path_of(@name)) and read(path) == @bytes) catch _ { false }
}

// Any old file stays whole until the new one is complete.
pub fn save(work: Work, name: Str, last: Frozen<KnownFile>?, may_replace: Bool) -> KnownFile {
  // `io.save` is the only call here that can replace a file.
  claim before io.save(replaced, _) {
    may_replace or KnownFile.is_unchanged_at(_, replaced) returned true
  }

  claim never uses files except [files.read, io.save, io.save_new]
  claim if succeeds { io.save returned _ or io.save_new returned _ }

  path = path_of(name)
  bytes = file_format.write(work).into_bytes()
  {
    check_kind(path)
    if may_replace or (last is some(known) and known.is_unchanged_at(path)) {
      io.save(path, bytes)
    } else {
      io.save_new(path, bytes)
    }
  } catch e {
    if e.reason is :exists { fail NameTaken {} }
    fail failure(e)
  }

  KnownFile { name, bytes }
}
