import system { FakeDisk }
import ./disk_use { bytes_read }

with Fs, Disk, FileInfo, FileControl = FakeDisk.new()

// Adds an entry with two matches for each profile.
fn add_entries(state: State, profile_ids: [Id]) -> State {
  io.make_folders("store")
  var writer = open("store", state, milestone_bytes: 50)
  for id in profile_ids { _ = writer.add(id, ["x", "y"]) }
  writer.sync()
}

fn read_from(from: Mark, state: State) -> List<Text> {
  var lines = List<Text>()
  each_match("store", from, state, (number, profile_id, search_id) => {
    lines.push("{number} {profile_id} {search_id}")
  })

  lines
}

test "entries that never reached the manifest aren't read, and are written over" {
  first = add_entries(State {}, ["a"])
  _ = add_entries(first, ["lost", "also-lost"])
  expect read_from(Mark {}, first) == ["1 a x", "2 a y"]

  second = add_entries(first, ["b"])
  expect read_from(Mark {}, second) == ["1 a x", "2 a y", "3 b x", "4 b y"]
  expect io.read("store/matches").size == second.end.at
}

test "a reader can start near any match, and misses none after it" {
  state = add_entries(State {}, ["a", "b", "c", "d", "e", "f", "g"])
  all = read_from(Mark {}, state)
  for seen in 0..=all.size {
    mark = state.mark_before(seen)
    expect seen - 4 <= mark.match_count <= seen
    expect read_from(mark, state) == all[mark.match_count..]
  }
}

test "a change to any byte, or a cut at any byte, is noticed" {
  state = add_entries(State {}, ["a", "b"])
  sound = io.read("store/matches")
  for at in 0..sound.size {
    var changed = copy sound
    changed[at] ^= 0x80
    io.save("store/matches", changed)
    expect read_from(Mark {}, state) fails extents.Damaged { .. }

    io.save("store/matches", sound[..at])
    expect read_from(Mark {}, state) fails extents.Damaged { .. }
    expect add_entries(state, ["c"]) fails extents.Damaged { .. }
  }
}

test "a sound entry that's in another's place is noticed" {
  state = add_entries(State {}, ["a", "b", "c"])
  sound = io.read("store/matches")
  size = (sound.size - state.stamp.size) / 3
  expect open("store", state).searches_at(size, "b") == ["x", "y"]

  io.save(
    "store/matches",
    sound[..size] + sound[2 * size..3 * size] + sound[size..2 * size] + state.stamp,
  )
  expect read_from(Mark {}, state) fails extents.Damaged { .. }
  expect open("store", state).searches_at(size, "b") fails extents.Damaged { .. }
}

test "the matches before a damaged entry are still shown" {
  state = add_entries(State {}, ["a", "b"])
  var changed = io.read("store/matches")
  changed[changed.size - state.stamp.size - 1] ^= 1
  io.save("store/matches", changed)
  var shown = List<Size>()
  expect each_match(
    "store",
    Mark {},
    state,
    (number, _, _) => shown.push(number),
  ) fails extents.Damaged { .. }
  expect shown == [1, 2]
}

// Returns the state of a log that ends with `ours`, and the bytes of a copy that has `theirs`
// there.
fn diverge(shared: [Id], ours: [Id], theirs: [Id]) -> (State, List<u8>) {
  start = add_entries(State {}, shared)
  _ = add_entries(start, theirs)
  foreign = io.read("store/matches")
  (add_entries(start, ours), foreign)
}

fn numbered(prefix: Str, count: Size) -> List<Id> { List.filled_by(count, i => Id("{prefix}{i}")) }

test "a log that's another's from any byte on gives no match, and takes none" {
  (state, foreign) = diverge(["a"], ["b", "z"], each(["e", "z"], ["e", "z", "f"], ["e"]))
  sound = io.read("store/matches")
  for at in 0..=min(sound.size, foreign.size) {
    mixed = sound[..at] + foreign[at..]
    if mixed.starts_with(sound) { continue }

    io.save("store/matches", mixed)
    var shown = 0
    expect each_match("store", Mark {}, state, (_, _, _) => { shown += 1 }) fails extents.Damaged {
      ..,
    }

    expect add_entries(state, ["c"]) fails extents.Damaged { .. }
    expect shown == 0 and io.read("store/matches") == mixed
  }
}

test "it takes few bytes to find that a long log is another's" {
  (state, foreign) = diverge(numbered("a", 1000), ["b"], ["e"])
  io.save("store/matches", foreign)
  before = bytes_read()
  expect read_from(Mark {}, state) fails extents.Damaged { .. }
  expect add_entries(state, ["c"]) fails extents.Damaged { .. }
  expect bytes_read() - before < 200
}

test "a log that's replaced while it's being read shows none of the other's matches" {
  (state, foreign) = diverge([], numbered("b", 4000), numbered("e", 4000))
  replaced_at = each(1, 2, 4000)
  expect each_match("store", Mark {}, state, (number, profile_id, _) => {
    expect profile_id.starts_with("b")
    if number == replaced_at { io.open_to_write("store/matches").write_at(0, foreign) }
  }) fails extents.Damaged { .. }
}

test "a log that's replaced during a batch doesn't become this store's" {
  (state, foreign) = diverge(["a"], ["b"], ["e"])
  var writer = open("store", state)
  io.open_to_write("store/matches").write_at(0, foreign)
  _ = writer.add("c", ["x"])
  expect writer.sync() fails extents.Damaged { .. }
}
