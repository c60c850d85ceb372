// The folder that holds one firing: its saved progress, its account and its simulated kiln.
import error
import io
import json { Json }
import time
import ./account
import ./firing { Firing }
import ./kiln { Kiln, Speed }
import ./stamp { Stamp }

pub data Folder { path: Path }

pub data Progress { began: Moment, speed: Speed, last_reading: Stamp, firing: Firing }

Progress is Json { is_saved = true }

fn Folder.progress_file(self) -> Path { "{@path}/firing.json" }

pub fn Folder.kiln(self, speed: Speed) -> Kiln { Kiln { file: "{@path}/kiln.json", speed } }

// Linux releases the lock however the process ends, so a kill never leaves it stale.
pub fn Folder.lock(self) -> io.Lock {
  io.lock("{@path}/", 0s) catch e {
    match e.reason {
      :busy => fail error.other("another runner is driving the kiln in {@path.display()}")
      :missing => fail @no_firing()
      else => fail e
    }
  }
}

fn Folder.no_firing(self) -> error.Error { error.other("there's no firing in {@path.display()}") }

pub fn Folder.has_firing(self) -> Bool { io.exists(@progress_file()) }

pub fn Folder.load(self) -> Progress {
  // Whatever `save` wrote is read back as it was, and never refused as damaged.
  claim every io.read(path, _) returned saved {
    path == @progress_file() and every progress: Progress {
      if json.spells(saved, progress) { succeeds and result == progress }
    }
  }

  saved = io.read(@progress_file()) catch io.Error { reason: :missing, .. } { fail @no_firing() }

  json.decode_saved<Progress>(saved) catch e {
    fail error.other("{@progress_file().display()} is damaged: {e}")
  }
}

pub fn Folder.save(self, progress: Progress) {
  claim if succeeds {
    any io.save(path, saved, is_durable) returned _ {
      path == @progress_file() and json.spells(saved, progress) and is_durable
    }
  }

  io.save(@progress_file(), json.encode(progress))
}

pub fn Folder.save_account(self, progress: Progress) {
  io.save("{@path}/account.txt", progress.account())
}

pub fn Progress.account(self) -> Text {
  began = time.format(@began).first_bytes("2027-01-07T10:20".size).replace("T", " ")
  pace = if @speed == 1 { "" } else { ", at {@speed} times real speed" }
  "Firing begun {began} UTC{pace}\n\n{account.whole(@firing)}"
}
