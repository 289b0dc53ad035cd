fn hold(id: Int, reader: Str, library_id: Int = 1) -> Hold {
  Hold { id: HoldId(id), library_id: LibraryId(library_id), reader, requested_at: Moment.epoch() }
}

expect later_places([]).is_empty()
expect later_places([hold(1, "ann"), hold(2, "bo")]).is_empty()

test "the later place is dropped, whichever line it was in" {
  expect later_places([hold(1, "ann"), hold(4, "bo"), hold(2, "bo"), hold(3, "ann")])
    == [hold(4, "bo"), hold(3, "ann")]
}

test "two libraries' readers with one code are different people" {
  expect later_places([hold(1, "ann", library_id: 1), hold(2, "ann", library_id: 2)]).is_empty()
}
