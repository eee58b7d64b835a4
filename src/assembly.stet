// The parts of one edition of one file that a receiver has heard so far. Nothing else joins blocks.
import ./beat { Positive, steps }
import ./block { Block, BlockSize, Edition }
import ./edition { of_file }
import ./listener { Event }
import ./page { Listing }

pub type Assembly {
  pub readonly edition: Edition,
  pub readonly size: u32,
  pub readonly count: Positive,
  pub readonly part_size: Positive,

  // This is a Map so that memory grows with what's been heard, and not with what an entry promises.
  parts: Map<Int, List<u8>>,
}
  claim (@count - 1) * @part_size <= @size <= @count * @part_size and @count <= 1 << 27
  claim every number, payload in @parts { 0 <= number < @count and payload.size == @part_size }

// What came of keeping a part.
pub type Progress = partial | whole(List<u8>) | spoiled

// Any number of blocks, as they were heard.
pub spec data History { blocks: List<List<u8>> }

// Whether each part that's held came in one of these blocks, marked with this edition.
pub spec fn Assembly.came_from(self, history: History) -> Bool {
  every number, payload in @parts {
    any bytes in history.blocks { block.payload_of(bytes, @edition, number) == payload }
  }
}

// Whether each part of `file` came in one of these blocks, marked with this one edition.
pub spec fn is_joined_from(
  file: [u8],
  edition: Edition,
  history: History,
  part_size: Positive,
) -> Bool {
  every number in 0..max(1, file.size.ceil_div(part_size)) {
    any bytes in history.blocks {
      block.payload_of(bytes, edition, number) is some(payload)
        and payload.starts_with(file[number * part_size..].first_items(part_size))
    }
  }
}

// Whether every part that's held is that same part of `file`.
pub spec fn Assembly.holds_only(self, file: [u8]) -> Bool {
  file.size == @size and every number, bytes in @parts { @is_part_of(file, number, bytes) }
}

// Whether a payload begins with the file's part of this number.
pub spec fn Assembly.is_part_of(self, file: [u8], number: Int, payload: [u8]) -> Bool {
  start = number * @part_size
  end = min(start + @part_size, file.size)
  0 <= start <= end and end - start <= payload.size and payload[..end - start] == file[start..end]
}

pub fn Assembly.new(edition: Edition, size: u32, block_size: BlockSize) -> Assembly {
  claim result.edition == edition and result.size == size and result.held() == 0
  claim not result.has(0) and result.lacks_a_part()
  claim every file: List<u8> {
    if file.size == size { result.holds_only(file) }
  }

  Assembly {
    edition,
    size,
    count: block.part_count(size, block_size),
    part_size: block.payload_size(block_size),
    parts: Map(),
  }
}

pub fn Assembly.is_of(self, listing: Listing) -> Bool {
  @edition == listing.edition and @size == listing.size
}

// Keeps the parts that are held, unless the listing is of another edition.
pub fn Assembly.note_listing(edit self, listing: Listing, block_size: BlockSize) -> Event {
  held = @held()
  if @is_of(listing) { return :found(@count, held) }

  self = Assembly(listing.edition, listing.size, block_size)
  if held == 0 { :found(@count, 0) } else { :replaced(@count, held) }
}

pub fn Assembly.has(self, number: Int) -> Bool { @parts.has(number) }

pub fn Assembly.held(self) -> Size { @parts.size }

pub spec fn Assembly.lacks_a_part(self) -> Bool {
  any number in 0..@count { not @has(number) }
}

fn Assembly.is_whole(self) -> Bool {
  claim result == not @lacks_a_part()

  proof pigeonhole_in_range(@parts.keys(), number => number, 0, @count)
  prove if not @lacks_a_part() { @parts.size >= @count } by {
    pigeonhole(range_list(0, @count), number => number, @parts.keys())
  }

  @parts.size == @count
}

// Returns the first part that's missing, from `first` on and then around from the start.
pub fn Assembly.next_missing(self, first: Size) -> Size {
  require first < @count
  proved require @lacks_a_part()
  claim terminates
  claim result < @count and not @has(result)
  claim every number in 0..@count {
    @has(number) or steps(first, result, @count) <= steps(first, number, @count)
  }

  var found = first
  while @has(found) {
    invariant every number in 0..@count {
      @has(number) or steps(first, found, @count) <= steps(first, number, @count)
    }

    decreases @count - steps(first, found, @count)

    found = if found + 1 < @count { found + 1 } else { 0 }
  }

  found
}

pub fn Assembly.accepts(self, heard: Block) -> Bool {
  heard.kind is :part
    and heard.edition == @edition
    and heard.number < @count
    and heard.payload.size == @part_size
}

// Keeps a part. If it's the last one, the file is joined, and the assembly starts again.
pub fn Assembly.keep(edit self, path: Str, heard: Block) -> Progress {
  require @accepts(heard)
  claim if result is :whole(contents) { of_file(path, contents) == @edition }

  _ = @add(heard)
  if not @is_whole() { return :partial }

  contents = @join() else panic("every part is held")
  @parts = Map()

  // The digest catches the rare damage that gets past a block's checksum.
  if of_file(path, contents) == @edition { :whole(contents) } else { :spoiled }
}

// Keeps the block if it's a part of this edition, and returns whether it was.
fn Assembly.add(edit self, heard: Block) -> Bool {
  claim @edition == old @edition
  claim if heard.edition != @edition { not result and identical(self, old self) }
  claim if result { @has(heard.number) }
  claim every history: History {
    was_heard = any bytes in history.blocks {
      block.payload_of(bytes, heard.edition, heard.number) == heard.payload
    }

    if (was_heard or heard.kind is not :part) and (old self).came_from(history) {
      @came_from(history)
    }
  }

  // Whatever else is on the air, only a block that lies about its edition can spoil the file.
  claim every file: List<u8> {
    is_honest = heard.edition != @edition or @is_part_of(file, heard.number, heard.payload)
    if is_honest and (old self).holds_only(file) { @holds_only(file) }
  }

  if not @accepts(heard) { return false }
  @parts[heard.number] = heard.payload
  true
}

// Returns the file, or none if a part is missing.
fn Assembly.join(self) -> List<u8>? {
  claim if every number in 0..@count { @has(number) } { result is not none }
  claim if result is some(joined) { joined.size == @size }
  claim every file: List<u8> {
    if @holds_only(file) and result is some(joined) { joined == file }
  }

  claim every history: History {
    if @came_from(history) and result is some(joined) {
      is_joined_from(joined, @edition, history, @part_size)
    }
  }

  var contents = List<u8>()
  for number in 0..@count {
    invariant contents.size == min(number * @part_size, @size)
    invariant every done in 0..number {
      @parts.get(done) is some(payload)
        and payload.starts_with(contents[done * @part_size..].first_items(@part_size))
    }

    invariant every file: List<u8> {
      if @holds_only(file) { contents == file[..contents.size] }
    }

    payload = try @parts.get(number)
    contents.extend(payload[..min(@part_size, @size - contents.size)])
  }

  contents
}
