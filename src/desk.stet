// What the screen shares with the task that carries out commands. They're apart so that keys are
// read and the screen is drawn, however long the disk takes.
import tasks
import ./app { App, Command }
import ./disk
import ./display { Display, changed }
import ./location { Location }
import ./slide { Slide }

pub shared port Desk = DeskState {
  state,
  app,
  press,
  waiting_count,
  give_up,
  is_over,
  start_next,
  set_job,
  begin_wait_for_job,
  deadline,
  begin_wait_for_key,
  awaited,
  is_canceled,
  finish,
}

// Work that he's told of if it's slow, and may then cancel.
pub data Job { activity: Activity, location: Location }

pub table Activity | title: Str {
  opening          | "Opening"
  reading          | "Reading"
  searching        | "Searching"
  working          | "Working in"
}

// How long a key may wait for its turn.
const max_key_wait = 3s

type TypedKey { command: Command, time: MonotonicTime }

// `shown` is the app as the last command left it, and `typed` has the commands that are yet to
// start.
pub type DeskState {
  shown: Frozen<App>,
  typed: Deque<TypedKey> = Deque(),
  stage: Stage = :idle,
  job: Job? = none,
  gave_up_at: MonotonicTime? = none,
}
  // Once he has cancelled, nothing that's shown changes until that command has been dropped.
  claim every method {
    if old @stage is :canceled {
      identical(@shown, old @shown) and @stage is :canceled | :idle
    }
  }

// A command is `waiting` once it has taken too long over a job, or a key has waited too long for
// its turn. He may then cancel it.
type Stage = idle | running(Command) | waiting(Job) | canceled

pub fn DeskState.new(take app: App) -> DeskState { DeskState { shown: Frozen.of(app) } }

// This lets a test keep the desk between keys.
fn DeskState.state(self) -> DeskState { self }

fn DeskState.app(self) -> Frozen<App> { @shown }

fn DeskState.awaited(self) -> Job? {
  if @stage is :waiting(job) { job } else { none }
}

fn DeskState.is_canceled(self) -> Bool { @stage is :canceled }

fn DeskState.press(edit self, command: Command, now: MonotonicTime) {
  claim identical(@shown, old @shown)

  // During a wait Esc only cancels, Ctrl-Q cancels and then quits, and other keys are dropped.
  claim if old @stage is :waiting(_) and @gave_up_at is none {
    (@stage is :canceled) == (command is :escape | :quit)
      and @typed.size == old @typed.size + if command is :quit { 1 } else { 0 }
  }

  if @gave_up_at is not none { return }
  key = TypedKey { command, time: now }
  if @stage is :waiting(_) { @interrupt(key) } else { @typed.push_back(key) }
  changed.wake_all()
}

fn DeskState.interrupt(edit self, key: TypedKey) {
  if may_quit(key.command) {
    @stage = :canceled
    Display.redraw()
  }

  if key.command is :quit { @typed.push_back(key) }
}

fn DeskState.drop_keys(edit self) { @typed.retain(key => key.command is :quit) }

fn DeskState.waiting_count(self) -> Size { @typed.size }

fn DeskState.give_up(edit self, now: MonotonicTime) {
  if @gave_up_at is none { @gave_up_at = now }
  changed.wake_all()
}

// Ctrl-C doesn't wait for the keys that were typed before it, unless one of those may quit first.
fn DeskState.is_over(self) -> Bool {
  @shown.wants_to_quit or (@gave_up_at is not none and not @may_still_quit())
}

fn DeskState.may_still_quit(self) -> Bool {
  @typed.any(key => may_quit(key.command)) or (@stage is :running(command) and may_quit(command))
}

spec fn DeskState.has_quit_waiting(self) -> Bool { @typed.any(key => key.command is :quit) }

fn may_quit(command: Command) -> Bool { command is :escape | :quit }

// Returns when the oldest of the waiting keys, which may be Ctrl-C, will have waited too long.
fn DeskState.key_deadline(self) -> MonotonicTime? {
  oldest = @typed.first()?.time else @gave_up_at
  (try oldest) + max_key_wait
}

fn DeskState.start_next(edit self, now: MonotonicTime) -> Command? {
  // The next key starts if its turn has come within 3 seconds. After that only Ctrl-Q does.
  claim if result is some(command) and command is not :refit {
    (old @typed).first() is some(key)
      and command == if now < key.time + 3s { key.command } else { :quit }
  }

  // However long it has waited, a Ctrl-Q isn't dropped.
  claim if (old self).has_quit_waiting() { @has_quit_waiting() or result is some(:quit) }

  if @stage is not :idle { return none }

  // With no command to wait for, the wait is over as soon as it begins.
  if @key_deadline() is some(deadline) and deadline <= now {
    @drop_keys()
    changed.wake_all()
  }

  if @is_over() { return none }

  // The reader's rows are fitted to the screen before any key acts on them, unless he's leaving.
  needs_refit = @shown.reader is not none and not @may_still_quit() and Display.take_resize()
  command: Command = if needs_refit { :refit } else { (try @typed.pop_front()).command }
  @stage = :running(command)
  changed.wake_all()
  command
}

fn DeskState.set_job(edit self, job: Job?) {
  @job = job
  if @stage is :waiting(_) and job is some(further) { @stage = :waiting(further) }
  Display.redraw()
}

fn DeskState.begin_wait_for_job(edit self) {
  if @job is some(job) { @begin_wait(job) }
}

// Returns when a wait is due to begin for a key's sake. Ctrl-Q is never held up by one.
fn DeskState.deadline(self) -> MonotonicTime? {
  if @stage is :running(command) and command is not :quit { @key_deadline() } else { none }
}

fn DeskState.begin_wait_for_key(edit self, now: MonotonicTime) {
  // A key that has waited 3 seconds begins a wait, and one that hasn't changes nothing.
  claim if old @stage is :running(command)
      and command is not :quit
      and (old @typed).first() is some(key) {
    if now < key.time + 3s { identical(self, old self) } else { @stage is :waiting(_) | :canceled }
  }

  if @deadline() is some(deadline) and deadline <= now {
    @begin_wait(@job else Job { activity: :working, location: @shown.browser.location })
  }
}

// Says what's under way, and treats the keys typed ahead as typed during the wait.
fn DeskState.begin_wait(edit self, job: Job) {
  claim @shown.is_as_before(old @shown.value)

  // Of the keys typed ahead, Ctrl-Q is kept and cancels the wait, and no other is kept.
  claim if old @stage is :running(_) {
    @stage is :waiting(_) | :canceled
      and @typed.all(key => key.command is :quit)
      and if (old self).has_quit_waiting() { @has_quit_waiting() and @stage is :canceled }
  }

  if @stage is not :running(_) { return }
  @stage = if @typed.any(key => may_quit(key.command)) { :canceled } else { :waiting(job) }
  @shown.edit_value(app => app.abandon(none))
  @drop_keys()
  Display.redraw()
}

fn DeskState.finish(edit self, take outcome: App) {
  claim old @stage is :canceled or identical(@shown.value, old outcome)

  if @stage is not :canceled {
    (from, to) = (@shown.browser.location, outcome.browser.location)
    if from != to { Display.start_slide(Slide.between(from, to)) }
    @shown = Frozen.of(outcome)
  }

  (@stage, @job) = (:idle, none)
  Display.redraw()
}

// Carries out the commands in order as they come, until its task is canceled.
pub fn serve() { tasks.cancel_when(carry_out_all, watch_waiting_keys) }

fn carry_out_all() {
  while changed.wait_for_item(() => Desk.start_next(Clock.monotonic())) is :ok(command) {
    carry_out(command)
    let_keys_be_read()
  }
}

// A key's wait is only timed once it has been read, so a flood of them mustn't be read at the pace
// of their commands.
fn let_keys_be_read() {
  loop {
    count = Desk.waiting_count()
    if tasks.sleep(0s) is not :woke or Desk.waiting_count() == count { return }
  }
}

// A later key has a later deadline, so none is missed during the sleep.
fn watch_waiting_keys() {
  while changed.wait_for_item(() => Desk.deadline()) is :ok(deadline) {
    if tasks.sleep(deadline - Clock.monotonic()) is :woke {
      Desk.begin_wait_for_key(Clock.monotonic())
    }
  }
}

// The command works on a copy, so the screen shows nothing of it until it has finished, and a
// cancel or a panic leaves no trace of it.
pub fn carry_out(command: Command) {
  // This is taken before any pause, since a wait closes the question that the command may answer.
  start = Desk.app()
  outcome = tasks.isolated(() => {
    var draft = start.value
    tasks.cancel_when(() => draft.handle(command), wait_for_cancel)
    draft
  }) catch tasks.StopReport(_) {
    var before = Desk.app().value
    before.abandon(:bug)
    before
  }

  Desk.finish(outcome)
}

// A command does its job first and reads any sides after, so one look is enough.
fn wait_for_cancel() {
  if tasks.sleep(disk.patience) is :woke { Desk.begin_wait_for_job() }
  _ = changed.wait_until(() => Desk.is_canceled())
}
