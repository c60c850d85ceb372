// The loop that drives a firing: read the kiln, save the progress, give the kiln its order, sleep.
import error
import io
import tasks
import unix { Stderr }
import ./account
import ./firing { Firing }
import ./folder { Folder, Progress }
import ./kiln { Kiln, Reading, Speed }
import ./output
import ./plan { Plan }
import ./stamp
import ./units { longest_gap, reading_interval }

// A runner owns the folder's lock, so it can't be let go while the kiln is being driven.
type Runner {
  _lock: io.Lock,
  folder: read Folder,
  kiln: Kiln,
  progress: Progress,
  events_told: Size,
}

// Once a runner has its firing, it only fails if it can't save that, or read or order the kiln.
spec fn has_lost_control() -> Bool {
  Folder.save failed
    or Kiln.set_up failed
    or Kiln.read failed
    or Kiln.set_target failed
    or Kiln.switch_off failed
    or stamp.now failed
}

// Starts a firing, and returns it once it's over or the task is canceled.
pub fn fire(folder: Folder, plan: Plan, speed: Speed) -> Firing {
  claim before Folder.has_firing(_) { Folder.lock(folder) returned _ }
  claim before Folder.save(_, _) { Folder.has_firing(folder) returned false }
  claim if fails {
    after Folder.has_firing(_) returned false { has_lost_control() }
  }

  // It never goes by the folder's name, which may come to mean one that it hasn't locked.
  claim never uses files except [
    stamp.now,
    io.Folder.lock,
    io.Folder.exists,
    io.Folder.stat,
    io.Folder.read,
    io.Folder.save,
  ]

  // It never writes to a standard stream itself, which could stall it or fail.
  claim never uses Console
  claim never uses Log except [io.Folder.lock]
  claim never uses Stderr

  lock = folder.lock()
  if folder.has_firing() {
    fail error.other("there's already a firing in {folder.name()}")
  }

  kiln = folder.kiln(speed)
  kiln.set_up()
  reading = kiln.read()
  firing = Firing.start(plan, reading.temperature)
  progress = Progress { began: reading.stamp.date, speed, last_reading: reading.stamp, firing }
  var runner = Runner { _lock: lock, folder, kiln, progress, events_told: 0 }
  runner.drive(reading)
  runner.progress.firing
}

// Picks up a firing where its last runner left it. However short the break was, it's an outage.
pub fn resume(folder: Folder) -> Firing {
  claim before Firing.follow(_, _, _) { Firing.resume called }
  claim before Folder.load(_) { Folder.lock(folder) returned _ }
  claim if fails {
    after Folder.load(_) returned _ { has_lost_control() }
  }

  claim never uses files except [
    stamp.now,
    io.Folder.lock,
    io.Folder.stat,
    io.Folder.read,
    io.Folder.save,
  ]
  claim never uses Console
  claim never uses Log except [io.Folder.lock]
  claim never uses Stderr

  lock = folder.lock()
  var progress = folder.load()
  if progress.firing.is_over() {
    update_account(folder, progress)  // The last runner may have been killed just before this.
    return progress.firing
  }

  events_told = progress.firing.events.size
  kiln = folder.kiln(progress.speed)
  reading = kiln.read()
  away = kiln.time_between(progress.last_reading, reading.stamp)
  progress.firing.resume(reading.temperature, away)
  var runner = Runner { _lock: lock, folder, kiln, progress, events_told }
  runner.drive(reading)
  runner.progress.firing
}

// Goes on from a reading that the firing has already taken, until it's over or the task is
// canceled. However that ends, the elements are switched off.
fn Runner.drive(edit self, first: Reading) {
  claim Kiln.switch_off called
  claim if fails { has_lost_control() }

  @keep_reading(first) catch failure {
    // If this fails too, the kiln's last order lapses by itself.
    as_cleanup(() => @switch_off()) catch _ {}
    fail failure
  }

  as_cleanup(() => {
    @switch_off()
    update_account(@folder, @progress)
  })
}

fn Runner.switch_off(self) {
  @kiln.switch_off(Reading {
    temperature: @progress.firing.temperature,
    stamp: @progress.last_reading,
  })
}

fn Runner.keep_reading(edit self, first: Reading) {
  claim before Firing.follow(_, _, time) { time <= 2m }
  claim before Firing.resume(_, _, away) { not away.is_known or away.time > 2m }
  claim Kiln.switch_off never called
  claim if fails { has_lost_control() }

  @act_on(first)
  while not @progress.firing.is_over() and @wait_for_next_reading() {
    invariant last Folder.save(_, saved) returned _
      and saved.last_reading == @progress.last_reading
      and saved.firing.heat_work == @progress.firing.heat_work
      and saved.firing.time_forgiven == @progress.firing.time_forgiven

    reading = @kiln.read()
    elapsed = @kiln.time_between(@progress.last_reading, reading.stamp)

    // A runner that was frozen, or whose machine was suspended, has had an outage like any other.
    if elapsed.is_known and elapsed.time <= longest_gap {
      @progress.firing.follow(reading.temperature, elapsed.time)
    } else {
      @progress.firing.resume(reading.temperature, elapsed)
    }

    @act_on(reading)
  }
}

// The save comes first. Otherwise a kill could leave the kiln cooling and the saved firing still at
// its peak, and the next run would reheat it.
fn Runner.act_on(edit self, reading: Reading) {
  @progress.last_reading = reading.stamp
  @folder.save(@progress)
  if not @progress.firing.is_over() { @kiln.set_target(reading, @progress.firing.course.target) }
  @tell_new_events()
}

fn Runner.tell_new_events(edit self) {
  events = @progress.firing.events
  if @events_told == events.size { return }
  update_account(@folder, @progress)
  output.print(account.entries(events[@events_told..], @progress.firing.plan))
  @events_told = events.size
}

// The account can always be made again from the progress, so no firing stops for it.
fn update_account(folder: Folder, progress: Progress) {
  folder.save_account(progress) catch e {
    // A signal cancels any file call that's under way, which isn't worth reporting.
    if e.reason is not :canceled { output.report_unwritten_account(e.reason) }
  }
}

// Returns false if the runner has been asked to stop.
fn Runner.wait_for_next_reading(self) -> Bool {
  spent = stamp.now().since(@progress.last_reading).time
  tasks.sleep(max(reading_interval / @kiln.speed - spent, 0s)) is :woke
}
