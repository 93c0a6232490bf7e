// The keys that have been typed and are waiting for their turn.
import ./commands { Input }

// How long a key may wait for its turn.
const max_key_wait = 3s

pub data TypedKey { input: Input, time: MonotonicTime }

// Ctrl-C isn't among the `typed` keys, since it needs no turn. `gave_up_at` is when it was pressed.
pub type KeyQueue {
  pub readonly typed: Deque<TypedKey> = Deque(),
  pub readonly gave_up_at: MonotonicTime? = none,
}

pub fn KeyQueue.new() -> KeyQueue { KeyQueue {} }

pub spec fn KeyQueue.has_quit(self) -> Bool { @typed.any(key => key.input is :quit) }

// Keys that come after Ctrl-C are ignored.
pub fn KeyQueue.push(edit self, input: Input, now: MonotonicTime) {
  if @gave_up_at is none { @typed.push_back(TypedKey { input, time: now }) }
}

pub fn KeyQueue.give_up(edit self, now: MonotonicTime) {
  if @gave_up_at is none { @gave_up_at = now }
}

pub fn KeyQueue.pop(edit self) -> Input? { (try @typed.pop_front()).input }

// Returns when the oldest key, which may be Ctrl-C, will have waited too long.
pub fn KeyQueue.deadline(self) -> MonotonicTime? {
  oldest = @typed.first()?.time else @gave_up_at
  (try oldest) + max_key_wait
}

pub fn KeyQueue.is_overdue(self, now: MonotonicTime) -> Bool {
  @deadline() is some(deadline) and deadline <= now
}

// What a key does during a wait.
table WaitEffect  | cancels: Bool | is_kept: Bool {
  nothing         | false         | false
  cancel          | true          | false
  cancel_then_act | true          | true
}

table effect_on_wait(input: Input) -> WaitEffect {
  :escape => :cancel
  :quit   => :cancel_then_act
  else    => :nothing
}

// Treats every key as typed during a wait, and returns whether one of them cancels it.
pub fn KeyQueue.spend_on_wait(edit self) -> Bool {
  cancels = @typed.any(key => effect_on_wait(key.input).cancels)
  @typed.retain(key => effect_on_wait(key.input).is_kept)
  cancels
}
