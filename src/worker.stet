// The task that carries out the desk's commands, and times how long they and the keys have waited.
import tasks
import ./commands { Input }
import ./desk { Desk }
import ./display { changed }

// How long a job may take before it's announced, and can be cancelled.
const time_before_wait = 2s

// Carries out the commands in order as they come, until its task is canceled.
pub fn serve() { tasks.cancel_when(run_each_in_turn, watch_waiting_keys) }

fn run_each_in_turn() {
  while changed.wait_for_item(start_next) is :ok(input) {
    run_on_copy(input)
    let_keys_be_read()
  }
}

// The reader's rows are fitted to the screen before any key acts on them.
pub fn start_next() -> Input? {
  now = Clock.monotonic()
  if Desk.start_refit(now) { :resize } else { Desk.start_key(now) }
}

// A key's wait is only timed once it has been read, so a flood of them mustn't be read at the pace
// of their commands.
fn let_keys_be_read() {
  loop {
    count = Desk.waiting_count()
    if tasks.sleep(0s) is not :woke or Desk.waiting_count() == count { return }
  }
}

// A later key has a later deadline, so none is missed during the sleep.
fn watch_waiting_keys() {
  while changed.wait_for_item(() => Desk.next_key_check()) is :ok(deadline) {
    if tasks.sleep(deadline - Clock.monotonic()) is :woke {
      Desk.begin_wait_for_key(Clock.monotonic())
    }
  }
}

// The command works on a copy, so the screen shows nothing of it until it has finished, and a
// cancel or a panic leaves no trace of it.
pub fn run_on_copy(input: Input) {
  // This is taken before any pause, since a wait closes the question that the command may answer.
  start = Desk.app()
  outcome = tasks.isolated(() => {
    var draft = start.value
    tasks.cancel_when(() => draft.route(input), wait_for_cancel)
    draft
  }) catch tasks.StopReport(_) {
    var before = Desk.app().value
    before.abandon(:bug)
    before
  }

  Desk.finish(outcome)
}

// A command does its job first and reads any sides after, so one look is enough.
fn wait_for_cancel() {
  if tasks.sleep(time_before_wait) is :woke { Desk.begin_wait_for_job() }
  _ = changed.wait_until(() => Desk.is_canceled())
}
