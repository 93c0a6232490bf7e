// What the screen shares with the task that carries out commands. They're apart so that keys are
// read and the screen is drawn, however long the disk takes.
import tasks
import ./app { App, Command }
import ./slide { Slide }

pub shared port Desk = DeskState {
  state,
  app,
  slide,
  advance_slide,
  press,
  give_up,
  is_over,
  start_next,
  finish,
}

// This is woken whenever the desk changes.
pub const changed = tasks.Notify.new()

// `shown` is the app as the last command left it, and `typed` has the commands that are yet to
// start.
pub type DeskState {
  shown: Frozen<App>,
  sliding: Slide = Slide.at_rest(),
  typed: Deque<Command> = Deque(),
  stage: Stage = :idle,
  is_giving_up: Bool = false,
}

type Stage = idle | running(Command)

pub fn DeskState.new(take app: App) -> DeskState { DeskState { shown: Frozen.of(app) } }

fn DeskState.state(self) -> DeskState { self }

fn DeskState.app(self) -> Frozen<App> { @shown }

fn DeskState.slide(self) -> Slide { @sliding }

fn DeskState.advance_slide(edit self) { @sliding.advance() }

fn DeskState.press(edit self, take command: Command) {
  if not @is_giving_up { @typed.push_back(command) }
  changed.wake_all()
}

fn DeskState.give_up(edit self) { @is_giving_up = true }

// Ctrl-C doesn't wait for the keys that were typed before it, unless one of those may quit first.
fn DeskState.is_over(self) -> Bool {
  @shown.wants_to_quit or (@is_giving_up and not @may_still_quit())
}

fn DeskState.may_still_quit(self) -> Bool {
  @typed.any(may_quit) or (@stage is :running(command) and may_quit(command))
}

fn may_quit(command: Command) -> Bool { command is :escape | :quit }

fn DeskState.start_next(edit self) -> Command? {
  if @is_over() { return none }
  command = try @typed.pop_front()
  @stage = :running(command)
  command
}

fn DeskState.finish(edit self, take outcome: App) {
  (from, to) = (@shown.browser.location, outcome.browser.location)
  if from != to { @sliding = Slide.between(from, to) }
  @shown = Frozen.of(outcome)
  @stage = :idle
  changed.wake_all()
}

// Carries out the commands in order as they come, until its task is canceled.
pub fn serve() {
  while changed.wait_for_item(() => Desk.start_next()) is :ok(command) { carry_out(command) }
}

// The command works on a copy, so the screen shows nothing of it until it has finished, and a panic
// loses only that command.
pub fn carry_out(command: Command) {
  outcome = tasks.isolated(() => {
    var draft = Desk.app().value
    draft.run(command)
    draft
  }) catch tasks.StopReport(_) {
    Desk.app().interrupted(:bug)
  }

  Desk.finish(outcome)
}
