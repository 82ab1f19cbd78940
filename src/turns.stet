// Commands get a store's lock in the order that they ask for it.
//
// The lock has no queue of its own. So a command that has to wait leaves a *ticket*, an empty file
// in the waiting room, and lets those whose tickets were already there go first. Waiting holds no
// lock, and a ticket lapses unless its time is renewed, so a command that has been suspended or
// killed is soon passed over.
//
// Tickets only decide the order. It's the lock that keeps commands apart, whatever the room holds.
import file_details
import io
import system { FileTime }

// This is how long a suspended command can be waited for.
const ticket_life = 400ms

// A ticket is renewed once it's this old, and it outlasts two such pauses with time to spare.
const longest_pause = 100ms

// A command that has waited this long says so.
const long_wait = 10s

type Need = read | change

// `arrived` is in microseconds, and `owner` is random.
data Ticket { need: Need, arrived: Int, owner: Int }

fn Ticket.name(self) -> Text { "{@need.name}_{@arrived}_{@owner}" }

fn ticket_named(name: Str) -> Ticket? {
  [need, arrived, owner] = name.split('_').list() else return none
  Ticket {
    need: try Need.from_name(need),
    arrived: try arrived.to_int(),
    owner: try owner.to_int(),
  }
}

pub fn whole_store(folder: Path) -> Path { "{folder}/" }

fn waiting_room(folder: Path) -> Path { "{folder}/waiting-room" }

fn Ticket.path(self, folder: Path) -> Path { "{waiting_room(folder)}/{@name()}" }

pub fn make_room(folder: Path) { io.make_folders(waiting_room(folder), durable: false) }

// Waits for those who came first, and then for the lock.
pub fn wait_for_lock(folder: Path, shared: Bool) -> io.Lock {
  // It takes the store's own lock, of the kind that was asked for.
  claim if succeeds {
    any io.lock(path, _, is_shared) returned _ {
      identical(path, whole_store(folder)) and is_shared == shared
    }
  }

  // It never waits for anyone who comes after it has a ticket, so no two wait for each other.
  claim before io.list_names(_) { Ticket.renew never called }

  need: Need = if shared { :read } else { :change }
  own = Ticket { need, arrived: Clock.now().micros(), owner: Random.below(1 << 32) }
  started = Clock.monotonic()
  var ahead = tickets_to_wait_for(folder, need), moved = started, has_said_so = false
  var renewed: MonotonicTime? = none
  loop {
    while ahead.last() is some(next) and not next.is_waiting(folder) {
      _ = ahead.pop()
      moved = Clock.monotonic()
    }

    if ahead.is_empty() and try_lock(folder, shared) is some(lock) {
      if renewed is not none { own.discard(folder) }
      return lock
    }

    now = Clock.monotonic()
    is_due = renewed.map(time => now - time >= longest_pause) else true
    if is_due and own.renew(folder) { renewed = now }
    if not has_said_so and now - started >= long_wait {
      Log.line("waiting for the lock on {whole_store(folder).display()}: end the run that has it")
      has_said_so = true
    }

    // It looks less often from far back, or if nothing's moving, so long as its place is kept.
    ease = if renewed is none { 0s } else { 2ms * ahead.size + (now - moved) / 16 }
    _ = Timer.sleep(min(1ms + ease, longest_pause))
  }
}

// The earliest comes last. Readers share the lock, so they don't wait for each other.
fn tickets_to_wait_for(folder: Path, need: Need) -> List<Ticket> {
  // The room is missing until a change has made it, and until then there's nobody to wait for.
  names = io.list_names(waiting_room(folder)) catch io.Error { reason: :missing, .. } { return [] }
  tickets = names.filter_map(name => ticket_named(name))
  tickets
    .filter(ticket => need is :change or ticket.need is :change)
    .sorted_by(ticket => ticket.arrived)
    .reversed()
}

fn try_lock(folder: Path, shared: Bool) -> io.Lock? {
  io.lock(whole_store(folder), wait: 0s, shared: shared) catch io.Error { reason: :busy, .. } {
    none
  }
}

// Clears the ticket away if it has lapsed. One from the future has too, since the clock may have
// been set back.
fn Ticket.is_waiting(self, folder: Path) -> Bool {
  file = io.stat_no_follow(@path(folder)) else return false
  if (Clock.now() - file.modified.moment()).abs() < ticket_life { return true }

  @discard(folder)
  false
}

// Puts the ticket in the room, even if it has been cleared away. Returns false if it can't, which
// mustn't stop a reader on a full disk, or in a store that's read-only to it.
fn Ticket.renew(self, folder: Path) -> Bool {
  file = io.open_to_write(@path(folder), durable: false) catch _ { return false }
  file_details.set_metadata(file, modified: FileTime.of(Clock.now())) catch _ {}
  true
}

// A ticket that can't be removed just lapses.
fn Ticket.discard(self, folder: Path) {
  claim before io.remove(path, _) { identical(path, @path(folder)) }

  io.remove(@path(folder), durable: false) catch _ {}
}
