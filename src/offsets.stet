// Whether times have offsets, which only matters with --outdoor. A time that has none is on an
// unknown clock, so beside one that has, it could take the wrong hour's weather. Such a run is
// refused. Without --outdoor, a log may have both kinds (stamp.stet).

// The line of a file's first row of each kind, among those whose own cells are valid.
pub data Offsets { with_offset: Int? = none, without: Int? = none }

pub fn Offsets.line(self, has_offset: Bool) -> Int? {
  if has_offset { @with_offset } else { @without }
}

pub fn Offsets.note(edit self, has_offset: Bool, line: Int) {
  if has_offset { @with_offset = @with_offset else line } else { @without = @without else line }
}

pub data Place { is_outdoor: Bool, line: Int }
pub data MixedOffsets { with_offset: Place, without: Place }

// A row of each kind, if the two files together have both.
pub fn find_mixed(room: Offsets, outdoor: Offsets) -> MixedOffsets? {
  with_offset = try first_place(room.with_offset, outdoor.with_offset)
  without = try first_place(room.without, outdoor.without)
  MixedOffsets { with_offset, without }
}

fn first_place(room_line: Int?, outdoor_line: Int?) -> Place? {
  if room_line is some(line) { return Place { is_outdoor: false, line } }
  Place { is_outdoor: true, line: try outdoor_line }
}
