// Keeps a job in a file between runs. The file has a tag, the job's CRC-32, and then the job.
import bytes
import crc
import io
import ./jobs { Job }

const tag: [u8] = "JOB1"
const header_size = 8

pub data NotAJob {}

pub NotAJob is Shown {
  fn text(self) -> Text { "this isn't a job file, or it's damaged" }
}

// Fails if the file exists, since that may hold hours of results.
pub fn create(path: Path, job: Job) {
  claim before io.save_new(to, saved) { to == path and saved == encode(job) }
  claim if succeeds { io.save_new returned _ }

  io.save_new(path, encode(job))
}

pub fn load(path: Path) -> Job {
  claim if succeeds {
    any io.read(from, _) returned saved { from == path and decode(saved) == result }
  }

  decode(io.read(path)) else fail NotAJob {}
}

// Saves all of the change, or none of it if it fails. Other runs wait their turn meanwhile.
// Returns the job that was saved, and what `apply` returned.
pub fn change<T: Owned, E>(path: Path, apply: readonly fn(edit Job) -> T fails E) -> (Job, T) {
  var changed: (Job, T)? = none
  io.update(path, saved => {
    // A damaged file is never saved again with a new checksum.
    claim if succeeds { saved is some(was) and decode(was) is not none }

    // What's saved reads back as the job that's returned.
    claim if succeeds {
      changed is some((kept, _)) and if decode(result) returns read { read == kept }
    }

    var job = decode(saved else fail io.error(path, :missing)) else fail NotAJob {}
    answer = apply(edit job)
    encoded = encode(job)
    changed = (job, answer)
    encoded
  })

  changed else panic("an update that succeeds has run its closure")
}

fn encode(job: Job) -> List<u8> {
  claim is_intact(result)
  claim decode(result) == job

  body = bytes.encode(job)
  var saved = copy tag
  saved.put_le32(crc.crc32(0, body))
  saved.extend(body)
  saved
}

fn decode(saved: [u8]) -> Job? {
  // A job only ever comes from bytes that match the checksum that was saved with them.
  claim if result is some(job) {
    saved.size >= 8
      and saved.le32(4) == crc.crc32(0, saved[8..])
      and bytes.try_decode<Job>(saved[8..]) == job
  }

  if not is_intact(saved) { return none }
  bytes.try_decode<Job>(saved[header_size..])
}

fn is_intact(saved: [u8]) -> Bool {
  saved.size >= header_size
    and saved.starts_with(tag)
    and saved.le32(tag.size) == crc.crc32(0, saved[header_size..])
}

// If any one byte of a saved job changes, the file is refused.
pub proof fn damage_is_refused(saved: [u8], damaged: [u8], at: Size) {
  require is_intact(saved) and at < saved.size and damaged.size == saved.size
  require damaged[at] != saved[at] and damaged == saved.with_item_at(at, damaged[at])
  claim decode(damaged) is none

  if at >= header_size {
    crc.crc32_shows_change(0, saved[header_size..], at - header_size, damaged[at])
  }
}
