// Reads loads.csv on every core, without holding its text. It finds where each row starts, and then
// reads the rows a block at a time. It gives up if there's any doubt, and leaves the file to
// `LoadSheet.read`, which reads any CSV and says where a mistake is.
import cores
import csv
import io
import ./block { Block, Lane, Peaks, Rows, are_covered, check_numbering, is_numbering, lanes }
import ./cells { margin, read_cells }
import ./load_sheet { LoadSheet, read_heading, read_watts }
import ./loads { Loads, group_hours }
import ./scale { Scale }
import ./sheet { Name, Sheet }
import ./supply { Supply }

type Doubt {}

// The file is cut into this many pieces for each stage, so that the cores finish close together.
const pieces = 32

// For a smaller file, huge pages would cost more time and memory than they save.
const huge_file = 64 << 20

// A profile's number for each column, and whatever else was worked out along with those.
pub data Numbering<T> { profiles: List<u32>, extra: T }

// Returns what `LoadSheet.read` would for the file's text, but with the profiles as `number`
// numbers them. That's given the columns' names, and runs while the rows are found. Returns none if
// it does.
pub fn read_load_file<T: Owned + Copy>(
  supply: Supply,
  path: Path,
  number: pure fn([Text]) -> Numbering<T>?,
) -> (LoadSheet, T)? {
  {
    file = io.open(path)
    source = Source { path, stat: file.stat() }
    file.fail_if_changed(() => read_source(Scale.new(supply), source, number))
  } catch _ {
    none
  }
}

// Each job opens the file for itself, since cores that share a handle slow each other's reads.
data Source { path: Path, stat: io.Stat }

fn Source.open(self) -> io.File {
  file = io.open(@path)
  if file.stat() != @stat { fail Doubt {} }
  file
}

// What one core did before the rows were read.
type Prepared<T> = heading(List<Text>, Numbering<T>) | line_ends(List<Size>)

fn read_source<T: Owned + Copy>(
  scale: Scale,
  source: Source,
  number: pure fn([Text]) -> Numbering<T>?,
) -> (LoadSheet, T) {
  (file, size) = (source.open(), source.stat.size)
  if size >= huge_file { cores.use_huge_pages() }
  start = line_ends(file, 0, 1, 0).first() else fail Doubt {}
  heading = (file.read_exact(0, start) else fail Doubt {}).into_text() else fail Doubt {}

  // A row has a label, and a comma and a digit for each load. So most of it needn't be searched
  // for its end. If a row is too short, it's joined to the next, and reading them both fails.
  shortest = if heading.has('"') { 1 } else { 1 + 2 * heading.count(",") }
  if size - start < shortest { fail Doubt {} }

  piece_size = max((size - start).ceil_div(pieces), 1 << 16)
  jobs = List.filled_by(1 + (size - start).ceil_div(piece_size), job => job)
  var prepared: List<Prepared<T>> = cores.map(jobs, job => {
    if job == 0 {
      (_, names) = read_heading(Sheet { file: file.name, text: heading })
      numbering = number(names) else fail Doubt {}
      return Prepared<T>.heading(names, numbering)
    }

    :line_ends(
      line_ends(source.open(), start + (job - 1) * piece_size, start + job * piece_size, shortest)
    )
  })

  :heading(columns, numbering) = prepared.remove(0) else panic("the first job reads the heading")
  ends = prepared.flat_map(job => if job is :line_ends(found) { found } else { [] })
  bounds = row_bounds(ends, start, size, 1 + 2 * columns.size)
  (read_rows(scale, source, bounds, columns, numbering.profiles), take numbering.extra)
}

fn read_rows(
  scale: Scale,
  source: Source,
  bounds: [Size],
  take columns: List<Text>,
  profiles: [u32],
) -> LoadSheet {
  check_numbering(profiles)
  hours = group_hours(bounds.size - 1)
  batches = hours.chunks(max(hours.size.ceil_div(pieces), 4)).list()
  read = cores.map(batches, batch => read_blocks(scale, source.open(), bounds, profiles, batch))

  var packed = List<(Block, Peaks)>()
  var labels: List<Text> = List.filled(bounds.size - 1, "")
  for batch in take read {
    invariant are_covered(scale.supply, profiles, packed)

    packed.append(take batch.packed)
    for (hour, label) in take batch.labels { labels[hour] = label }
  }

  if Set.of(labels.map(label => label[..])).size != labels.size { fail Doubt {} }
  var names: List<Text> = List.filled(columns.size, "")
  for column, name in take columns { names[profiles[column]] = name }

  LoadSheet { hours: labels, names, loads: Loads.new(scale, profiles, hours, packed) }
}

// Returns where each row starts, and then the file's size. A row may have blank lines around it.
fn row_bounds(ends: [Size], start: Size, size: Size, shortest: Size) -> List<Size> {
  var bounds: List<Size> = [start]
  for end in ends {
    if end - bounds[bounds.size - 1] > shortest and size - end >= shortest { bounds.push(end) }
  }

  bounds.push(size)
  bounds
}

// Lists the offsets just after line feeds. It starts at `from`, skips `shortest` bytes after each
// one that it finds, and stops once it would start a search at `to` or later.
fn line_ends(file: io.File, from: Size, to: Size, shortest: Size) -> List<Size> {
  var ends = List<Size>(), buffer = List.filled(1 << 14, u8(0))
  var at = from, buffer_at = from, filled: Size = 0, wanted: Size = 1 << 12
  var searched_from = from
  while searched_from < to {
    if at >= buffer_at + filled {
      (buffer_at, filled) = (at, file.read_at(at, edit buffer[..min(wanted, buffer.size)]))
      if filled == 0 { break }
    }

    if buffer[at - buffer_at..filled].find('\n') is some(offset) {
      ends.push(at + offset + 1)

      // The next row is probably about as long as this one.
      wanted = at + offset - searched_from + 1024
      at += offset + 1 + shortest
      searched_from = at
    } else {
      (at, wanted) = (buffer_at + filled, 1 << 12)
    }
  }

  ends
}

data Batch { packed: List<(Block, Peaks)> = [], labels: List<(Size, Text)> = [] }

fn read_blocks(
  scale: Scale,
  file: io.File,
  bounds: [Size],
  profiles: [u32],
  blocks: [[Size; lanes]],
) -> Batch {
  proved require is_numbering(profiles)
  claim if succeeds { are_covered(scale.supply, profiles, result.packed) }

  var batch = Batch {}, rows = Rows.new(profiles.size), buffer = List<u8>()
  for hours in blocks {
    for lane, hour in hours {
      size = bounds[hour + 1] - bounds[hour]
      buffer.grow_to(margin + size + margin, 0)
      if file.read_at(bounds[hour], edit buffer[margin..margin + size]) != size { fail Doubt {} }
      label = read_row(edit rows, scale, lane, edit buffer, margin + size) else fail Doubt {}
      batch.labels.push((hour, label.value))
    }

    batch.packed.push(rows.pack(scale, profiles))
  }

  batch
}

// Reads the row in `buffer[margin..end]`, and returns its label if that's a name.
fn read_row(edit rows: Rows, scale: Scale, lane: Lane, edit buffer: [u8], end: Size) -> Name? {
  var from = margin, to = end
  while line_ending_at_start(buffer[from..to]) is some(size) { from += size }
  while line_ending_at_end(buffer[from..to]) is some(size) { to -= size }

  if buffer[from..to].find_in(ascii_set(",\"\r\n")) is some(size) and buffer[from + size] == ',' {
    if read_cells(edit rows, scale, lane, edit buffer, from + size + 1, to) {
      return Name.read(buffer[from..from + size].utf8() else fail Doubt {})
    }
  }

  read_odd_row(edit rows, scale, lane, buffer[from..to].utf8() else fail Doubt {})
}

fn line_ending_at_start(text: [u8]) -> Size? {
  if text.starts_with("\r\n") { 2 } else if text.starts_with("\n") { 1 } else { none }
}

fn line_ending_at_end(text: [u8]) -> Size? {
  if text.ends_with("\r\n") { 2 } else if text.ends_with("\n") { 1 } else { none }
}

// Reads a row that has quotes, spaces or signs.
fn read_odd_row(edit rows: Rows, scale: Scale, lane: Lane, text: Str) -> Name? {
  if text.find_in(ascii_set("\r\n")) is not none { fail Doubt {} }

  // The blank line keeps a byte-order mark from being dropped, as it is at the start of a file.
  [cells] = csv.rows("\n{text}\n", ',') else fail Doubt {}
  if cells.size != 1 + rows.width { fail Doubt {} }
  for column, cell in cells[1..] {
    if not rows.set(scale, lane, column, read_watts(cell) else fail Doubt {}) { fail Doubt {} }
  }

  Name.read(cells[0])
}
