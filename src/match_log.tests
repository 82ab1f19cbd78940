import system { FakeDisk }

with Fs, Disk, FileInfo, FileControl = FakeDisk.new()

// Adds a record with two matches for each profile.
fn add_records(state: State, profile_ids: [Id]) -> State {
  io.make_folders("store")
  var writer = open("store", state, milestone_bytes: 50)
  for id in profile_ids { _ = writer.add(id, ["x", "y"]) }
  writer.sync()
}

fn read_from(from: Mark, state: State) -> List<Text> {
  var lines = List<Text>()
  each_match("store", from, state.end, (number, profile_id, search_id) => {
    lines.push("{number} {profile_id} {search_id}")
  })

  lines
}

test "records that never reached the manifest aren't read, and are written over" {
  first = add_records(State {}, ["a"])
  _ = add_records(first, ["lost", "also-lost"])
  expect read_from(Mark {}, first) == ["1 a x", "2 a y"]

  second = add_records(first, ["b"])
  expect read_from(Mark {}, second) == ["1 a x", "2 a y", "3 b x", "4 b y"]
  expect io.read("store/matches").size == second.end.at
}

test "a reader can start near any match, and misses none after it" {
  state = add_records(State {}, ["a", "b", "c", "d", "e", "f", "g"])
  all = read_from(Mark {}, state)
  for seen in 0..=all.size {
    mark = state.mark_before(seen)
    expect seen - 4 <= mark.match_count <= seen
    expect read_from(mark, state) == all[mark.match_count..]
  }
}

test "a change to any byte, or a cut at any byte, is noticed" {
  state = add_records(State {}, ["a", "b"])
  sound = io.read("store/matches")
  for at in 0..sound.size {
    var changed = copy sound
    changed[at] ^= 0x80
    io.save("store/matches", changed)
    expect read_from(Mark {}, state) fails extents.Damaged { .. }

    io.save("store/matches", sound[..at])
    expect read_from(Mark {}, state) fails extents.Damaged { .. }
    expect add_records(state, ["c"]) fails extents.Damaged { .. }
  }
}

test "a sound record that's in another's place is noticed" {
  state = add_records(State {}, ["a", "b", "c"])
  sound = io.read("store/matches")
  size = sound.size / 3
  expect open("store", state).searches_at(size, "b") == ["x", "y"]

  io.save("store/matches", sound[..size] + sound[2 * size..] + sound[size..2 * size])
  expect read_from(Mark {}, state) fails extents.Damaged { .. }
  expect open("store", state).searches_at(size, "b") fails extents.Damaged { .. }
}
