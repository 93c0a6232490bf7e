// What the view shares with the worker: the app, the waiting keys and the command that's under way.
// Those two tasks are apart so that keys are read and the screen is drawn, however long the disk
// takes.
import ./app { App }
import ./commands { Input }
import ./display { Display, changed }
import ./key_queue { KeyQueue }
import ./location { Location }
import ./slide { Slide }

pub shared port Desk = DeskState {
  state,
  app,
  awaited,
  is_canceled,
  is_over,
  press,
  give_up,
  waiting_count,
  start_refit,
  start_key,
  set_job,
  begin_wait_for_job,
  next_key_check,
  begin_wait_for_key,
  finish,
}

// Work that he's told of if it's slow, and may then cancel.
pub data Job { activity: Activity, location: Location }

pub table Activity | title: Str {
  opening          | "Opening"
  reading          | "Reading"
  searching        | "Searching"
  working          | "Working in"
}

// `shown` is the app as the last command left it.
pub type DeskState {
  shown: Frozen<App>,
  keys: KeyQueue = KeyQueue.new(),
  stage: Stage = :idle,
  job: Job? = none,
}
  // A wait deals with each key as it comes.
  claim if @stage is :waiting(_) { @keys.typed.size == 0 }

  // Once he has cancelled, nothing that's shown changes until that command has been dropped.
  claim every method {
    if old @stage is :canceled {
      identical(@shown, old @shown) and @stage is :canceled | :idle
    }
  }

  // A cancel is never forgotten while its command is still running.
  claim every method except [finish] {
    if old @stage is :canceled { @stage is :canceled }
  }

// A command is `waiting` once it has taken too long over a job, or a key has waited too long for
// its turn. He may then cancel it.
type Stage = idle | running(Input) | waiting(Job) | canceled

pub fn DeskState.new(take app: App) -> DeskState { DeskState { shown: Frozen.of(app) } }

// This lets a test keep the desk between keys.
fn DeskState.state(self) -> DeskState { self }

fn DeskState.app(self) -> Frozen<App> { @shown }

fn DeskState.awaited(self) -> Job? {
  if @stage is :waiting(job) { job } else { none }
}

fn DeskState.is_canceled(self) -> Bool { @stage is :canceled }

// Ctrl-C doesn't wait for the keys that were typed before it, unless one of those may quit first.
fn DeskState.is_over(self) -> Bool {
  @shown.wants_to_quit or (@keys.gave_up_at is not none and not @may_still_quit())
}

fn DeskState.may_still_quit(self) -> Bool {
  @keys.typed.any(key => may_quit(key.input)) or (@stage is :running(input) and may_quit(input))
}

// Esc quits if it has nothing to clear or close.
fn may_quit(input: Input) -> Bool { input is :escape | :quit }

fn DeskState.press(edit self, input: Input, now: MonotonicTime) {
  claim identical(@shown, old @shown)

  // During a wait Esc only cancels, Ctrl-Q cancels and then quits, and other keys are dropped.
  claim if old @stage is :waiting(_) and @keys.gave_up_at is none {
    (@stage is :canceled) == (input is :escape | :quit)
      and @keys.typed.size == old @keys.typed.size + if input is :quit { 1 } else { 0 }
  }

  @keys.push(input, now)
  if @stage is :waiting(_) and @keys.spend_on_wait() {
    @stage = :canceled
    Display.redraw()
  }

  changed.wake_all()
}

fn DeskState.give_up(edit self, now: MonotonicTime) {
  @keys.give_up(now)
  changed.wake_all()
}

fn DeskState.waiting_count(self) -> Size { @keys.typed.size }

// Starts fitting the reader to a screen that has changed size, unless he's leaving.
fn DeskState.start_refit(edit self, now: MonotonicTime) -> Bool {
  claim if (old self).keys.has_quit() { @keys.has_quit() }

  @drop_overdue_keys(now)
  is_due =
    @can_start() and @shown.reader is not none and not @may_still_quit() and Display.take_resize()
  if is_due { @start(:resize) }
  is_due
}

fn DeskState.start_key(edit self, now: MonotonicTime) -> Input? {
  // The next key starts if its turn has come within 3 seconds. After that only Ctrl-Q does.
  claim if result is some(input) {
    (old @keys.typed).first() is some(key)
      and input == if now < key.time + 3s { key.input } else { :quit }
  }

  // However long it has waited, a Ctrl-Q isn't dropped.
  claim if (old self).keys.has_quit() { @keys.has_quit() or result is some(:quit) }

  @drop_overdue_keys(now)
  if not @can_start() { return none }
  input = try @keys.pop()
  @start(input)
  input
}

// With no command to wait for, the wait is over as soon as it begins.
fn DeskState.drop_overdue_keys(edit self, now: MonotonicTime) {
  if @stage is :idle and @keys.is_overdue(now) {
    _ = @keys.spend_on_wait()
    changed.wake_all()
  }
}

fn DeskState.can_start(self) -> Bool { @stage is :idle and not @is_over() }

fn DeskState.start(edit self, input: Input) {
  require @stage is :idle

  @stage = :running(input)
  changed.wake_all()
}

fn DeskState.set_job(edit self, job: Job?) {
  @job = job
  if @stage is :waiting(_) and job is some(further) { @stage = :waiting(further) }
  Display.redraw()
}

fn DeskState.begin_wait_for_job(edit self) {
  if @job is some(job) { @begin_wait(job) }
}

// Ctrl-Q is never held up by a wait.
fn DeskState.can_key_begin_wait(self) -> Bool { @stage is :running(input) and input is not :quit }

// Returns when to call `begin_wait_for_key`, if it may then have something to do.
fn DeskState.next_key_check(self) -> MonotonicTime? {
  if @can_key_begin_wait() { @keys.deadline() } else { none }
}

fn DeskState.begin_wait_for_key(edit self, now: MonotonicTime) {
  // A key that has waited 3 seconds begins a wait, and one that hasn't changes nothing.
  claim if old @stage is :running(input)
      and input is not :quit
      and (old @keys.typed).first() is some(key) {
    if now < key.time + 3s { identical(self, old self) } else { @stage is :waiting(_) | :canceled }
  }

  if @can_key_begin_wait() and @keys.is_overdue(now) {
    @begin_wait(@job else Job { activity: :working, location: @shown.browser.location })
  }
}

// Says what's under way, and treats the keys typed ahead as typed during the wait.
fn DeskState.begin_wait(edit self, job: Job) {
  claim @shown.is_as_before(old @shown.value)

  // Of the keys typed ahead, Ctrl-Q is kept and cancels the wait, and no other is kept.
  claim if old @stage is :running(_) {
    @stage is :waiting(_) | :canceled
      and @keys.typed.all(key => key.input is :quit)
      and if (old self).keys.has_quit() { @keys.has_quit() and @stage is :canceled }
  }

  if @stage is not :running(_) { return }
  @stage = if @keys.spend_on_wait() { :canceled } else { :waiting(job) }
  @shown.edit_value(app => app.abandon(none))
  Display.redraw()
}

fn DeskState.finish(edit self, take outcome: App) {
  claim old @stage is :canceled or identical(@shown.value, old outcome)

  if @stage is not :canceled {
    (from, to) = (@shown.browser.location, outcome.browser.location)
    if from != to { Display.start_slide(Slide.between(from, to)) }
    @shown = Frozen.of(outcome)
  }

  (@stage, @job) = (:idle, none)
  Display.redraw()
}
