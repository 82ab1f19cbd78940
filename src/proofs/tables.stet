// The invariants of a merge, in tables.stet.
part of tables

spec fn same_names(a: [Table], b: [Table]) -> Bool {
  a.size == b.size and every i in 0..a.size { a[i].name() == b[i].name() }
}

spec fn points_into<T>(cursor: Cursor, section: Section<T>) -> Bool {
  at = cursor.position - section.start
  0 <= at <= section.keys.size and cursor.key == section.keys.get(at)
}

// Whether each key that a cursor has passed is less than this one.
spec fn is_behind<T>(cursor: Cursor, section: Section<T>, key: Str) -> Bool {
  every at, passed in section.keys {
    if at < cursor.position - section.start { passed < key }
  }
}

spec fn are_in_step<T>(cursors: [Cursor], sections: [Section<T>]) -> Bool {
  cursors.size == sections.size and every i, section in sections {
    points_into(cursors[i], section) and every other in cursors {
      if other.key is some(key) { is_behind(cursors[i], section, key) }
    }
  }
}

spec fn have_visited<T>(cursors: [Cursor], sections: [Section<T>]) -> Bool {
  cursors.size == sections.size and every i, section in sections {
    every at, key in section.keys {
      if at < cursors[i].position - section.start { was_visited(sections, key) }
    }
  }
}

// Whether no cursor has passed this key, or has yet to pass a lesser one.
spec fn is_next<T>(cursors: [Cursor], sections: [Section<T>], key: Str) -> Bool {
  cursors.size == sections.size and every i, section in sections {
    points_into(cursors[i], section)
      and is_behind(cursors[i], section, key)
      and (cursors[i].key is none or (cursors[i].key is some(own) and key <= own))
  }
}

spec fn has_moved<T>(was: Cursor, now: Cursor, section: Section<T>, key: Str) -> Bool {
  points_into(now, section) and now.position == was.position + Int(was.key == key)
}
