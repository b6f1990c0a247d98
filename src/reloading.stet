// Loads the links file, and loads it again when it changes. Two watchers share that work:
//
// - settings.on_reload handles SIGHUP and nearly every change, and it logs and retries a reload
//   that fails. But it goes by the file's size, date and inode, and a new file may have all three
//   of the old one's.
// - wait_for_missed_change goes by the contents. If new ones stay for longer than on_reload needs,
//   on_reload is stopped, catch_up loads them, and both watchers start afresh. on_reload then reads
//   the file, so it logs any fault in it, and no longer retries one that has been replaced.
import file_details
import io
import settings
import tasks
import xxh
import ./directory { Directory }
import ./link_parser

// This leaves room for comments and bases beside 4 MiB of links.
const max_file_size = 32 << 20

// A file has to be in use within ten seconds of its last change. on_reload needs two checks to load
// a change, so one that lasts for three was missed. Those take up to 6 s, which leaves 4 s for
// loading and for checks that run late. The slowest files take about 1.5 s to read.
const check_interval = 2s
const checks_until_missed = 3

pub fn first_load(file: Path) -> Frozen<Directory> {
  directory_in(file, io.read(file, max_file_size))
}

fn directory_in(file: Path, contents: [u8]) -> Frozen<Directory> {
  text = contents.utf8() else fail io.error(file, :not_utf8)
  Frozen.of(Directory(link_parser.parse(text))) catch e {
    fail settings.invalid("--links", "{file.display()}: {e}")
  }
}

// ## What the watchers share

// The contents that a reload last dealt with, by putting them in use or by finding them invalid.
// Either way, they weren't missed.
shared port Handled = LastContents { record, compare }

const hash_of_no_bytes = xxh.xxh64([])

type LastContents { hash: u64 = hash_of_no_bytes }

// A file that's `emptied` is probably about to be written, so neither watcher takes it.
type Difference = same | emptied | changed

fn LastContents.record(edit self, hash: u64) { @hash = hash }

fn LastContents.compare(self, hash: u64) -> Difference {
  if hash == @hash { :same } else if hash == hash_of_no_bytes { :emptied } else { :changed }
}

// ## One reload

data Reloaded { directory: Frozen<Directory>, hash: u64 }

// Valid contents aren't handled until they're put in use, since the caller may still drop them.
fn read_again(file: Path) -> Reloaded {
  contents = io.read(file, max_file_size)
  hash = xxh.xxh64(contents)

  // on_reload refuses this too, unless it happened just as that was started afresh.
  if Handled.compare(hash) is :emptied {
    fail settings.invalid("--links", "{file.display()} has been emptied")
  }

  directory = directory_in(file, contents) catch e {
    Handled.record(hash)
    fail e
  }

  Reloaded { directory, hash }
}

fn put_in_use(reloaded: Reloaded, set_links: fn(Frozen<Directory>)) {
  set_links(reloaded.directory)
  Handled.record(reloaded.hash)
}

// ## Watching

// Calls `set_links` with each valid version of the file, until it's canceled.
pub fn watch(file: Path, set_links: concurrent fn(Frozen<Directory>)) {
  with Handled = LastContents {} {
    loop {
      missed_hash = tasks.cancel_when(
        () => wait_for_missed_change(file),
        () => settings.on_reload(
          [file],
          check_interval,
          _ => read_again(file),
          reloaded => put_in_use(reloaded, set_links),
        ),
      ) else return
      catch_up(file, missed_hash, set_links)
    }
  }
}

// Returns the hash of the contents that were missed, or none if it's canceled.
fn wait_for_missed_change(file: Path) -> u64? {
  var previous: u64? = none, checks = 0
  while tasks.sleep(check_interval) is :woke {
    // It's left to on_reload to log a file that can't be read.
    hash = hash_of(file) catch _ { none }
    is_new = hash is some(found) and Handled.compare(found) is :changed
    checks = if not is_new { 0 } else if hash == previous { checks + 1 } else { 1 }
    if checks == checks_until_missed { return hash }
    previous = hash
  }

  none
}

// Returns none for a file that's too large, since no reload would take it.
fn hash_of(file: Path) -> u64? {
  opened = file_details.open_regular_file(file)
  if opened.size() > max_file_size { return none }
  var hash = xxh.Xxh64()
  opened.read_with(chunk => hash.add(chunk))
  hash.digest()
}

fn catch_up(file: Path, missed_hash: u64, set_links: fn(Frozen<Directory>)) {
  // on_reload logs any fault once it has started again.
  reloaded = read_again(file) catch _ { return }

  // If it has changed yet again, it may be half written.
  if reloaded.hash != missed_hash { return }
  put_in_use(reloaded, set_links)

  // on_reload logs this line for its own reloads, and it knows nothing of this one.
  Log.line("reload: done")
}
