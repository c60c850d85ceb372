// The folder that holds one firing: its saved progress, its account and its simulated kiln.
import error
import io
import json { Json }
import time
import ./account
import ./firing { Firing }
import ./kiln { Kiln, Speed }
import ./saving { save_unless_canceled }
import ./stamp { Stamp }

// It's held open, so it stays the same folder even if it's moved, or another one takes its name.
pub type Folder { files: io.Folder }

pub data Progress { began: Moment, speed: Speed, last_reading: Stamp, firing: Firing }

Progress is Json {
  is_saved = true
  version = 2

  fn upgrade(take old: ProgressV1) -> Progress {
    var firing = take old.firing
    firing.upgrade_from_version_1()
    Progress { began: old.began, speed: old.speed, last_reading: old.last_reading, firing }
  }
}

// Its firing's hottest reading may be from before an outage that was forgiven.
data ProgressV1 { began: Moment, speed: Speed, last_reading: Stamp, firing: Firing }

ProgressV1 is Json

const progress_file = "firing.json"
const account_file = "account.txt"

pub fn Folder.open_or_create(path: Path) -> Folder {
  Folder { files: io.Folder.open_or_create(path) }
}

pub fn Folder.open_to_edit(path: Path) -> Folder {
  files = io.Folder.open_to_edit(path) catch io.Error { reason: :missing, .. } {
    fail no_firing(path.display())
  }

  Folder { files }
}

pub fn Folder.open_to_read(path: Path) -> Folder {
  files = io.Folder.open_to_read(path) catch io.Error { reason: :missing, .. } {
    fail no_firing(path.display())
  }

  Folder { files }
}

fn no_firing(name: Str) -> error.Error { error.other("there's no firing in {name}") }

pub fn Folder.name(self) -> Str { @files.name }

pub fn Folder.kiln(self, speed: Speed) -> Kiln { Kiln { folder: @files, speed } }

// Linux releases the lock however the process ends, so a kill never leaves it stale.
pub fn Folder.lock(self) -> io.Lock {
  @files.lock(0s) catch io.Error { reason: :busy, .. } {
    fail error.other("another runner is driving the kiln in {@name()}")
  }
}

pub fn Folder.has_firing(self) -> Bool { @files.exists(progress_file) }

pub fn Folder.load(self) -> Progress {
  // Whatever `save` wrote is read back as it was, and never refused as damaged.
  claim every io.Folder.read(_, path, _) returned saved {
    path == progress_file and every progress: Progress {
      if json.spells(saved, progress) { succeeds and result == progress }
    }
  }

  saved = @files.read(progress_file) catch io.Error { reason: :missing, .. } {
    fail no_firing(@name())
  }

  json.decode_saved<Progress>(saved) catch e {
    fail error.other("{@files.name_of(progress_file)} is damaged: {e}")
  }
}

pub fn Folder.save(self, progress: Progress) {
  claim if succeeds {
    any io.Folder.save(_, path, saved, _, is_durable) returned _ {
      path == progress_file and json.spells(saved, progress) and is_durable
    }
  }

  save_unless_canceled(@files, progress_file, json.encode(progress))
}

pub fn Folder.save_account(self, progress: Progress) {
  // A save refuses a link too, but also says so on standard error, which may be stalled.
  if @files.stat(account_file)?.kind == :link { fail @files.error(account_file, :link) }
  save_unless_canceled(@files, account_file, progress.account())
}

pub fn Progress.account(self) -> Text {
  began = time.format(@began).first_bytes("2027-01-07T10:20".size).replace("T", " ")
  pace = if @speed == 1 { "" } else { ", at {@speed} times real speed" }
  "Firing begun {began} UTC{pace}\n\n{account.whole(@firing)}"
}
