// What the screen shares with the task that carries out commands. They're apart so that keys are
// read and the screen is drawn, however long the disk takes.
import tasks
import ./app { App, Command }
import ./disk
import ./location { Location }
import ./page { Area }
import ./slide { Slide }

pub shared port Desk = DeskState {
  state,
  app,
  slide,
  advance_slide,
  area,
  set_area,
  press,
  give_up,
  is_over,
  start_next,
  set_job,
  begin_wait,
  awaited,
  is_canceled,
  finish,
}

// This is woken whenever the desk changes.
pub const changed = tasks.Notify.new()

// Work that has no time limit, so he's told if it's slow, and may then cancel it.
pub data Job { activity: Activity, location: Location }

pub table Activity | title: Str {
  opening          | "Opening"
  reading          | "Reading"
  searching        | "Searching"
}

// `shown` is the app as the last command left it, and `typed` has the commands that are yet to
// start.
pub type DeskState {
  shown: Frozen<App>,
  sliding: Slide = Slide.at_rest(),
  room: Area = Area { width: 1, height: 1 },  // The view sets this before any key is read.
  is_resized: Bool = false,
  typed: Deque<Command> = Deque(),
  stage: Stage = :idle,
  job: Job? = none,
  is_giving_up: Bool = false,
}
  // Once he has cancelled, nothing that's shown changes until that command has been dropped.
  claim every method {
    if old @stage is :canceled {
      identical(@shown, old @shown) and @stage is :canceled | :idle
    }
  }

// A command is `waiting` once it has taken too long over a job, and he may then cancel it.
type Stage = idle | running(Command) | waiting(Job) | canceled

pub fn DeskState.new(take app: App) -> DeskState { DeskState { shown: Frozen.of(app) } }

// This lets a test keep the desk between keys.
fn DeskState.state(self) -> DeskState { self }

fn DeskState.app(self) -> Frozen<App> { @shown }

fn DeskState.slide(self) -> Slide { @sliding }

fn DeskState.advance_slide(edit self) { @sliding.advance() }

fn DeskState.area(self) -> Area { @room }

fn DeskState.set_area(edit self, area: Area) {
  if area == @room { return }
  (@room, @is_resized) = (area, true)
  changed.wake_all()
}

fn DeskState.awaited(self) -> Job? {
  if @stage is :waiting(job) { job } else { none }
}

fn DeskState.is_canceled(self) -> Bool { @stage is :canceled }

fn DeskState.press(edit self, command: Command) {
  claim identical(@shown, old @shown)

  // During a wait Esc only cancels, Ctrl-Q cancels and then quits, and other keys are dropped.
  claim if old @stage is :waiting(_) and not @is_giving_up {
    (@stage is :canceled) == (command is :escape | :quit)
      and @typed.size == old @typed.size + if command is :quit { 1 } else { 0 }
  }

  if @is_giving_up { return }
  if @stage is :waiting(_) { @interrupt(command) } else { @typed.push_back(command) }
  changed.wake_all()
}

fn DeskState.interrupt(edit self, command: Command) {
  if may_quit(command) { @stage = :canceled }
  if command is :quit { @typed.push_back(command) }
}

fn DeskState.give_up(edit self) { @is_giving_up = true }

// Ctrl-C doesn't wait for the keys that were typed before it, unless one of those may quit first.
fn DeskState.is_over(self) -> Bool {
  @shown.wants_to_quit or (@is_giving_up and not @may_still_quit())
}

fn DeskState.may_still_quit(self) -> Bool {
  @typed.any(may_quit) or (@stage is :running(command) and may_quit(command))
}

fn may_quit(command: Command) -> Bool { command is :escape | :quit }

fn DeskState.start_next(edit self) -> Command? {
  if @stage is not :idle or @is_over() { return none }

  // The reader's rows are fitted to the screen before any key acts on them, unless he's leaving.
  needs_refit = @is_resized and @shown.reader is not none and not @typed.any(may_quit)
  if needs_refit { @is_resized = false }
  command: Command = if needs_refit { :refit } else { try @typed.pop_front() }
  @stage = :running(command)
  command
}

fn DeskState.set_job(edit self, job: Job?) {
  @job = job
  if @stage is :waiting(_) and job is some(further) { @stage = :waiting(further) }
  changed.wake_all()
}

// If a job is under way, says so, and treats the keys typed ahead as typed during the wait.
fn DeskState.begin_wait(edit self) {
  claim @shown.is_as_before(old @shown.value)

  if @stage is not :running(_) { return }
  @stage = :waiting(@job else return)
  @shown.edit_value(app => app.abandon(none))
  typed_ahead = replace(edit @typed, Deque())
  for command in typed_ahead { @interrupt(command) }
  changed.wake_all()
}

fn DeskState.finish(edit self, take outcome: App) {
  claim old @stage is :canceled or identical(@shown.value, old outcome)

  if @stage is not :canceled {
    (from, to) = (@shown.browser.location, outcome.browser.location)
    if from != to { @sliding = Slide.between(from, to) }
    @shown = Frozen.of(outcome)
  }

  (@stage, @job) = (:idle, none)
  changed.wake_all()
}

// Carries out the commands in order as they come, until its task is canceled.
pub fn serve() {
  while changed.wait_for_item(() => Desk.start_next()) is :ok(command) { carry_out(command) }
}

// The command works on a copy, so the screen shows nothing of it until it has finished, and a
// cancel or a panic leaves no trace of it.
pub fn carry_out(command: Command) {
  outcome = tasks.isolated(() => {
    var draft = Desk.app().value
    tasks.cancel_when(() => draft.handle(command), wait_for_cancel)
    draft
  }) catch tasks.StopReport(_) {
    var before = Desk.app().value
    before.abandon(:bug)
    before
  }

  Desk.finish(outcome)
}

// A command does its job first and reads any sides after, so one look is enough.
fn wait_for_cancel() {
  if tasks.sleep(disk.patience) is :woke { Desk.begin_wait() }
  _ = changed.wait_until(() => Desk.is_canceled())
}
