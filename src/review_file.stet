// The file that keeps her marks. It has a header and then a body, which is each change in turn. The
// header has the body's size and checksum, so a file that's cut short or altered is refused.
//
// Changes are added in place. Replacing the file would leave the lock behind on the old one, and
// let a second explorer in.
import bytes
import crc
import io
import ./marks { Change, Journal, Mark }

const signature = "Formula Explorer review, format 1\n"
const header_size = signature.size + 8 + 4 + 1

// While a change is being added, some of it may follow the body. Nothing else may.
type Phase = settled | adding

fn header(body: [u8], phase: Phase) -> List<u8> {
  concat([signature, u64(body.size).be_bytes(), crc.crc32c(0, body).be_bytes(), [u8(Int(phase))]])
}

pub table Refusal | message: LogLine {
  not_a_review    | "the review's file isn't a whole review"
  in_use          | "another explorer has the review open"
  replaced        | "something else has changed the review's file"
}

pub Refusal is Shown {
  fn text(self) -> LogLine { @message }
}

fn read_body(file: io.File) -> List<u8> {
  // The size comes first, so that a report isn't misled by a change that's added meanwhile.
  stat = file.stat()
  if stat.kind is not :file { fail Refusal.not_a_review }
  found = file.read_exact(0, header_size) else fail Refusal.not_a_review
  size = found.be64(signature.size) else panic("a header has a size")
  if size > u64(file.size()) { fail Refusal.not_a_review }

  body = file.read_exact(header_size, Int(size)) else fail Refusal.not_a_review
  phase: Phase = if found.last() == u8(Int(Phase.adding)) { :adding } else { :settled }
  has_more = stat.size > header_size + body.size
  if found != header(body, phase) or (has_more and phase is :settled) { fail Refusal.not_a_review }
  body
}

fn marks_in(body: [u8]) -> List<Mark> {
  var changes = List<Change>(), at = 0
  while at < body.size {
    changes.push(bytes.try_decode_at<Change>(body, edit at) else fail Refusal.not_a_review)
  }

  marks.replay(changes)
}

// Returns the marks, oldest first. It takes no lock, and changes no file.
pub fn read(path: Path) -> List<Mark> {
  if is_absent(path) { [] } else { marks_in(read_body(io.open(path))) }
}

// Unlike `io.exists`, this goes by the file that a link leads to.
fn is_absent(path: Path) -> Bool { io.stat(path) is none }

// What an explorer keeps while it runs. The view has a task of its own, so this has to be shared.
pub shared port Holding = Held { hold, holds, body, extend }

pub type Held {
  // This is open just to keep other explorers out. It's none until the file can be written.
  locked: io.File? = none,
  // All that has been saved.
  saved: List<u8> = [],
}

pub fn Held.new() -> Held { Held {} }

fn Held.hold(edit self, take file: io.File) { @locked = file }

fn Held.holds(self, stat: io.Stat) -> Bool fails io.Error {
  @locked is some(file) and file.stat().is_same_file(stat)
}

fn Held.body(self) -> List<u8> { @saved }

fn Held.extend(edit self, more: [u8]) { @saved.extend(more) }

// Keeps other explorers out, and returns the marks, oldest first. If the file can't be created or
// written, each mark tries again, and says why it failed.
pub fn open(path: Path) -> List<Mark> {
  create_if_absent(path, []) catch _ {}
  if is_absent(path) { return [] }
  file = open_locked(path) catch io.Error { reason: :denied | :read_only, .. } {
    unwritable = io.open(path)
    lock(unwritable, is_shared: true)
    return load(unwritable)
  }

  found = load(file)
  Holding.hold(file)
  found
}

fn load(file: io.File) -> List<Mark> {
  body = read_body(file)
  Holding.extend(body)
  marks_in(body)
}

fn open_locked(path: Path) -> io.File {
  file = io.open_to_write(path, create: false)
  lock(file, is_shared: false)
  file
}

fn lock(file: io.File, is_shared: Bool) {
  file.lock(wait: 0s, shared: is_shared) catch io.Error { reason: :busy, .. } {
    fail Refusal.in_use
  }
}

fn create_if_absent(path: Path, body: [u8]) {
  if not is_absent(path) { return }
  io.update(path, contents => if contents is some(theirs) {
    copy theirs
  } else {
    header(body, :settled) + body
  })
}

// `path` is none without a review.
pub data Writer { path: Path? }

pub Writer is Journal {
  fn add(self, change: Change) -> Journal.add {
    path = @path else return :failed("there's no review")
    add(path, change) catch e {
      return :failed(match e {
        io.Error(error) => "{error.reason}"
        Refusal(refusal) => "{refusal}"
      })
    }

    :saved
  }
}

// The change is on the disk when this returns. If it's stopped midway, the file is still whole.
fn add(path: Path, change: Change) {
  body = Holding.body()
  file = open_to_add(path, body)
  record = bytes.encode(change)
  end = header_size + body.size
  write_header(file, body, :adding)
  file.resize(end)
  file.write_at(end, record)
  file.sync()

  write_header(file, body + record, :settled) catch e {
    // The new header may read back though it wasn't saved. A file that failed takes no more writes.
    write_header(io.open_to_write(path, create: false), body, :adding)
    fail e
  }

  Holding.extend(record)
}

// The file is opened by its name each time, so that no mark goes to one that has been deleted.
fn open_to_add(path: Path, body: [u8]) -> io.File {
  create_if_absent(path, body)
  io.sync_parent(path)  // Whatever created it may have stopped before its name was on the disk.
  file = io.open_to_write(path, create: false)
  if not Holding.holds(file.stat()) {
    successor = open_locked(path)
    if read_body(successor) == body { Holding.hold(successor) }
  }

  if not Holding.holds(file.stat()) or read_body(file) != body { fail Refusal.replaced }
  file
}

fn write_header(file: io.File, body: [u8], phase: Phase) {
  file.write_at(0, header(body, phase))
  file.sync()
}
