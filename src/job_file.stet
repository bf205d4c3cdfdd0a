// Keeps a job in a file between runs.
import bytes
import io
import ./jobs { Job }

pub data NotAJob {}

pub NotAJob is Shown {
  fn text(self) -> Text { "this isn't a job file, or it's damaged" }
}

// Fails if the file exists, since that may hold hours of results.
pub fn create(path: Path, job: Job) { io.save_new(path, bytes.encode(job)) }

pub fn load(path: Path) -> Job { decode(io.read(path)) }

// Saves all of the change, or none of it if it fails. Other runs wait their turn meanwhile.
pub fn change<E>(path: Path, apply: readonly fn(edit Job) fails E) -> Job {
  var changed: Job? = none
  io.update(path, saved => {
    var job = decode(saved else fail io.error(path, :missing))
    apply(edit job)
    encoded = bytes.encode(job)
    changed = job
    encoded
  })

  changed else panic("an update that succeeds has run its closure")
}

fn decode(saved: [u8]) -> Job { bytes.try_decode<Job>(saved) else fail NotAJob {} }
