// The offers of one table that are in no group yet. It stands in for a layer of ../grid.

import ../grid { sampled_columns }
import ./row_set { RowSet, times }
import ./tables { Table, absent, band, offer_count, price_count }

pub type Layer {
  // A price is made absent when it joins a group, so those that remain at the end are leftovers.
  pub readonly table: Table,
  columns: List<Column>,

  // Each column's rows, in the order that the grid would have them. That order breaks ties.
  members: List<u8>,

  // How many offers each row has left, or 0 if it's retired.
  sizes: [u8; 256],
}
  claim @table.is_valid() and @columns.size == @table.width and @members.size == @table.prices.size
  claim are_offered(@columns, @table)
  claim are_listed(@columns, @members, @table.height)
  claim every row in 0..256 { @sizes[row] == size_of(@columns, row) }

// A row is available in all the columns where it has a price, unless it's retired. The last row
// is never used, so that a count of rows fits a byte.
spec fn are_offered(columns: [Column], table: Table) -> Bool {
  every at, column in columns {
    every row in 0..256 {
      if column.available.contains(row) {
        row < 255 and table.price_at(row, at) != absent and every other in 0..columns.size {
          table.price_at(row, other) == absent or columns[other].available.contains(row)
        }
      }
    }
  }
}

spec fn are_listed(columns: [Column], members: [u8], height: Int) -> Bool {
  every at, column in columns {
    0 <= height
      and (at + 1) * height <= members.size
      and column.lists(members[at * height..(at + 1) * height])
  }
}

// Whether the first members are the listed rows, each once.
spec fn Column.lists(self, members: [u8]) -> Bool {
  are_members(members, @member_count, @listed) and every row in 0..256 {
    if @available.contains(row) { @listed.contains(row) }
  }
}

spec fn are_members(members: [u8], count: Int, rows: RowSet) -> Bool {
  0 <= count <= members.size
    and every row in 0..256 { times(members[..count], row) == Int(rows.contains(row)) }
}

spec fn size_of(columns: [Column], row: Int) -> Int {
  columns.count(column => column.available.contains(row))
}

// Whether an offer can still join a group.
pub spec fn Layer.is_available(self, row: Int, column: Int) -> Bool {
  0 <= column < @columns.size and @columns[column].available.contains(row)
}

pub spec fn Layer.row_size(self, row: u8) -> Int { @sizes[row] }

// Each turn of the search lowers this.
pub spec fn Layer.offers_left(self) -> Int {
  claim result >= 0

  total(@sizes)
}

spec fn total(sizes: [u8; 256]) -> Int { range_list(0, 256).sum(row => Int(sizes[row])) }

proof fn total_falls(before: [u8; 256], after: [u8; 256], row: u8) {
  require after[row] < before[row], every other in 0..256 { after[other] <= before[other] }

  claim total(after) < total(before)
}

// Whether these are the columns where a row has offers left, in ascending order.
pub spec fn Layer.are_columns_of(self, row: Int, columns: [u8]) -> Bool {
  columns.size <= 255
    and (every j in 0..columns.size {
      every i in 0..j { columns[i] < columns[j] }
    })
    and (every column in columns { @is_available(row, column) })
    and every column: u8 {
      if @is_available(row, column) { columns.has(column) }
    }
}

// As in the grid, `listed` may still have rows that are no longer `available`.
data Column { available: RowSet, listed: RowSet, member_count: u8 }

// A row or a column, and its share of a price. A share may be negative.
pub data Line { at: u8, part: i32 }

pub simd fn Layer.new(take table: Table) -> Layer {
  proved require table.is_valid() and table.has_rows_below(255)

  claim result.table == old table
  claim never panics
  claim terminates

  var members = List.filled(table.prices.size, u8(0)), sizes = [u8(0); 256]
  var columns = List<Column>()
  columns.reserve_exact(table.width)
  for column in 0..table.width {
    invariant columns.size == column and members.size == table.prices.size
    invariant every at, done in columns {
      every row in 0..256 {
        done.available.contains(row) == (table.price_at(row, at) != absent)
      }
    }

    prices = table.column(column)
    spec before = sizes
    for row, price in prices {
      invariant every each in 0..256 {
        sizes[each] == before[each] + Int(each < row and prices[each] != absent)
      }

      sizes[row] += u8(price != absent)
    }

    rows = RowSet.matching(prices, price => price != absent)
    prove every row in 0..256 {
      rows.contains(row) == (table.price_at(row, column) != absent)
    }

    count = list_rows(rows, edit members.chunk(column, table.height))
    columns.push(Column { available: rows, listed: rows, member_count: count })
  }

  Layer { table, columns, members, sizes }
}

// Puts rows at the start of a column's members, and returns how many there are.
inline fn list_rows(rows: RowSet, edit members: [u8]) -> u8 {
  proved require every row in 0..256 {
    if rows.contains(row) { row < min(members.size, 255) }
  }

  claim are_members(members, result, rows)
  claim never panics
  claim terminates

  var count = 0
  for row in rows.rows() {
    spec from = _rest.from

    decreases 256 - from
    invariant _rest.set == rows and 0 <= count <= _rest.from <= min(members.size, 255)
    invariant every each in 0..256 {
      times(members[..count], each) == Int(each < _rest.from and rows.contains(each))
    }

    members[count] = row
    count += 1
  }

  u8(count)
}

pub inline fn Layer.available(self, column: u8) -> RowSet {
  proved require column < @table.width

  claim never panics
  claim every row in 0..256 { result.contains(row) == @is_available(row, column) }

  @columns[column].available
}

// Returns the first of the rows with the most offers left, unless none has two.
pub simd fn Layer.longest_row(self) -> u8? {
  claim if result is some(row) { @row_size(row) >= 2 }
  claim never panics
  claim terminates

  var best: u16 = 0
  for row in 0..256 {
    invariant best == 0 or best / 256 == @sizes[255 - best % 256]

    best = max(best, (u16(@sizes[row]) << 8) | u16(255 - row))
  }

  if best >> 8 < 2 { none } else { u8(255 - (best & 255)) }
}

// Sets `found` to the columns where a row has offers left, in ascending order.
pub inline fn Layer.find_columns(self, row: u8, edit found: List<u8>) {
  claim @are_columns_of(row, found) and found.size == @row_size(row)
  claim never panics
  claim terminates

  found.grow_to(@columns.size, 0)
  var count = 0
  for at, column in @columns {
    invariant count == size_of(@columns[..at], row)
      and 0 <= count <= at
      and found.size >= @columns.size
    invariant every j in 0..count {
      found[j] < at and @is_available(row, found[j]) and every i in 0..j { found[i] < found[j] }
    }

    invariant every done in 0..at {
      if @is_available(row, done) {
        any i in 0..count { found[i] == done }
      }
    }

    found[count] = u8(at)
    count += Int(column.available.has(row))
  }

  found.truncate(count)
}

// The rows that share a sampled column with the seed. In the grid's order, the seed comes first,
// and then each sampled column's members that are `new` in it.
pub data Neighbors { seed: u8, rows: RowSet, samples: [Sample; sampled_columns] }

pub data Sample { column: u8 = 0, new: RowSet = RowSet.empty() }

// Whether each neighbor but the seed is new in just one sample, and is available in its column.
pub spec fn Layer.has_neighbors(self, neighbors: Neighbors) -> Bool {
  neighbors.are_sampled(sampled_columns)
    and every sample in neighbors.samples { sample.is_from(@columns) }
}

spec fn Sample.is_from(self, columns: [Column]) -> Bool {
  @column < columns.size and every row in 0..256 {
    if @new.contains(row) { columns[@column].available.contains(row) }
  }
}

// Whether the rows are the seed and those that are new in the first samples, with no overlap.
spec fn Neighbors.are_sampled(self, count: Int) -> Bool {
  every row in 0..256 {
    Int(@rows.contains(row)) == Int(row == @seed) + times_new(@samples, row, count)
  }
}

spec fn times_new(samples: [Sample; sampled_columns], row: Int, count: Int) -> Int {
  range_list(0, min(count, sampled_columns)).count(at => samples[at].new.contains(row))
}

// Takes the seed's columns.
pub simd fn Layer.neighbors(edit self, seed: u8, columns: [u8]) -> Neighbors {
  proved require columns.size > 0 and @are_columns_of(seed, columns)

  claim @table == old @table and @offers_left() == (old self).offers_left()
  claim @row_size(seed) == (old self).row_size(seed)
  claim every row in 0..256 {
    every column in 0..256 {
      @is_available(row, column) == (old self).is_available(row, column)
    }
  }

  claim result.seed == seed and @has_neighbors(result)
  claim never panics
  claim terminates

  // The shortest columns go first, and then the earliest.
  count = min(columns.size, sampled_columns)
  var keys = [u16(0xffff); sampled_columns]
  for at in 0..count {
    invariant every done in 0..at { keys[done] & 255 < @columns.size }

    column = columns[at * columns.size / count]
    keys[at] = (u16(@columns[column].member_count) << 8) | column
  }

  var found = Neighbors { seed, rows: RowSet.empty(), samples: [Sample {}; sampled_columns] }
  for key in keys[..count] {
    invariant found.seed == seed and found.rows == RowSet.empty()
    invariant every sample in found.samples {
      sample.column < @columns.size and sample.new == RowSet.empty()
    }

    var position: u16 = 0
    for other in keys { position += u16(other < key) }
    found.samples[position].column = u8(key & 255)
  }

  found.rows.add(seed)
  for at in 0..count {
    invariant @columns.size == old @columns.size and @members.size == old @members.size
    invariant every i, column in @columns { column.available == (old @columns)[i].available }
    invariant are_listed(@columns, @members, @table.height)
    invariant found.seed == seed and found.are_sampled(sampled_columns)
    invariant every sample in found.samples { sample.is_from(old @columns) }
    invariant every later in at..sampled_columns { found.samples[later].new == RowSet.empty() }

    spec before = found
    edit sample = found.samples[at]
    drop_stale(edit @columns, edit @members, @table.height, sample.column, found.rows)
    available = @columns[sample.column].available
    sample.new = available.without(found.rows)
    found.rows = found.rows.union(available)
    prove every row in 0..256 {
      times_new(found.samples, row, sampled_columns)
        == times_new(before.samples, row, sampled_columns)
          + Int(found.samples[at].new.contains(row))
    } by {
      count_differs_at(
        range_list(0, sampled_columns),
        at,
        i => found.samples[i].new.contains(row),
        i => before.samples[i].new.contains(row),
      )
    }
  }

  prove every row in 0..256 { size_of(@columns, row) == size_of(old @columns, row) } by {
    sizes_follow(old @columns, @columns, row)
  }

  found
}

proof fn sizes_follow(before: [Column], after: [Column], row: Int) {
  require before.size == after.size
  require every at, column in after {
    column.available.contains(row) == before[at].available.contains(row)
  }

  decreases before.size

  claim size_of(after, row) == size_of(before, row)

  if before.size > 0 {
    sizes_follow(before[..before.size - 1], after[..after.size - 1], row)
  }
}

// Drops a column's members that have left it, apart from those that are `found` already.
inline fn drop_stale(
  edit columns: [Column],
  edit members: [u8],
  height: Size,
  at: u8,
  found: RowSet,
) {
  proved require at < columns.size <= 255
    and height % band == 0
    and are_listed(columns, members, height)

  claim are_listed(columns, members, height)
  claim every i, column in columns { column.available == (old columns)[i].available }
  claim never panics
  claim terminates

  edit column = columns[at]
  stale = column.listed.without(column.available).without(found)
  if stale.is_empty() { return }
  column.member_count = swap_remove_all(
    edit members.chunk(at, height),
    column.member_count,
    stale,
    proof_only(column.listed),
  )
  column.listed = column.listed.without(stale)
}

// Has the effect of a `swap_remove` for each stale member, from the first on. Returns how many of
// the `count` members remain.
inline fn swap_remove_all(
  edit members: [u8],
  count: u8,
  stale: RowSet,
  listed: ProofOnly<RowSet>,
) -> u8 {
  proved require members.size % band == 0 and are_members(members, count, listed)
  proved require every row in 0..256 {
    if stale.contains(row) { listed.contains(row) }
  }

  claim result <= count
  claim every row in 0..256 {
    times(members[..result], row) == Int(listed.contains(row) and not stale.contains(row))
  }

  claim never panics
  claim terminates

  proof row_set.has_each_once(members[..count], stale)
  kept = count - u8(stale.count())

  // The holes are filled from the end, by the members there that stay.
  var fillers = [u8(0); 256], found: u8 = 0
  for at in reverse Int(kept)..count {
    invariant found + holes_in(members[at..count], stale) == count - at
    invariant every row in 0..256 {
      times(fillers[..found], row)
        == if stale.contains(row) { 0 } else { times(members[at..count], row) }
    }

    fillers[found] = members[at]
    found += u8(not stale.has(members[at]))
  }

  prove members[..count] == members[..kept] + members[kept..count]
  prove holes_in(members[..kept], stale) == found
  prove every row in 0..256 {
    times(members[..kept], row) + times(members[kept..count], row) == Int(listed.contains(row))
  }

  if found > 0 { fill_holes(edit members, kept, stale, fillers[..found]) }
  prove every row in 0..256 {
    if stale.contains(row) { times(members[..kept], row) == 0 }
  }

  kept
}

spec fn holes_in(members: [u8], stale: RowSet) -> Int { members.count(row => stale.contains(row)) }

// Puts the fillers in place of the stale rows among the first `kept` members.
inline fn fill_holes(edit members: [u8], kept: u8, stale: RowSet, fillers: [u8]) {
  proved require members.size % band == 0 and kept <= members.size
  proved require holes_in(members[..kept], stale) == fillers.size
  proved require every row in 0..256 {
    if stale.contains(row) { times(fillers, row) == 0 }
  }

  claim holes_in(members[..kept], stale) == 0
  claim every row in 0..256 {
    if not stale.contains(row) {
      times(members[..kept], row) == times((old members)[..kept], row) + times(fillers, row)
    }
  }

  claim never panics
  claim terminates

  var holes = stale.positions_in(members[..Int(kept).round_up(band)]).rows()
  for done, filler in fillers {
    invariant holes_in(members[..kept], stale) == fillers.size - done
    invariant every at in 0..kept {
      stale.contains(members[at]) == (at >= holes.from and holes.set.contains(at))
    }

    invariant every row in 0..256 {
      if not stale.contains(row) {
        times(members[..kept], row)
          == times((old members)[..kept], row) + times(fillers[..done], row)
      }
    }

    prove any at in 0..kept { stale.contains(members[at]) }
    hole = holes.next() else panic("there's a hole for each filler")
    members[hole] = filler
  }
}

// Returns the first of some neighbors in the grid's order. They mustn't include the seed.
pub inline fn Layer.first_of(self, neighbors: Neighbors, rows: RowSet) -> u8 {
  proved require @has_neighbors(neighbors)
  proved require any row in 0..256 {
    rows.contains(row) and neighbors.rows.contains(row) and row != neighbors.seed
  }

  claim rows.contains(result)
  claim never panics
  claim terminates

  for at, sample in neighbors.samples {
    invariant every row in 0..256 {
      if rows.contains(row) { times_new(neighbors.samples, row, at) == 0 }
    }

    if sample.new.intersection(rows).is_empty() { continue }
    members = @members.chunk(sample.column, @table.height)
    prove @columns[sample.column].lists(members)
    prove any i in 0..members.size { rows.contains(members[i]) }
    return members[rows.positions_in(members).first()]
  }

  panic("the rows are neighbors")
}

// Appends some neighbors in the grid's order.
pub inline fn Layer.add_in_order(self, neighbors: Neighbors, rows: RowSet, edit ordered: List<u8>) {
  proved require @has_neighbors(neighbors)

  claim every row in 0..256 {
    times(ordered, row) <= times(old ordered, row) + Int(rows.contains(row))
  }

  claim never panics
  claim terminates

  if rows.has(neighbors.seed) { ordered.push(neighbors.seed) }
  for at, sample in neighbors.samples {
    invariant every row in 0..256 {
      times(ordered, row)
        <= times(old ordered, row)
          + if rows.contains(row) {
            Int(row == neighbors.seed) + times_new(neighbors.samples, row, at)
          } else {
            0
          }
    }

    wanted = sample.new.intersection(rows)
    if wanted.is_empty() { continue }
    members = @members.chunk(sample.column, @table.height)
    prove @columns[sample.column].lists(members)
    add_members(members, @columns[sample.column].member_count, wanted, edit ordered)
  }
}

// Appends those of the first `count` members that are wanted.
inline fn add_members(members: [u8], count: u8, wanted: RowSet, edit ordered: List<u8>) {
  proved require members.size % band == 0 and count <= members.size

  claim every row in 0..256 {
    times(ordered, row)
      <= times(old ordered, row)
        + if wanted.contains(row) { times(members[..count], row) } else { 0 }
  }

  claim never panics
  claim terminates

  positions = wanted.positions_in(members)
  for at in positions.rows() {
    spec from = _rest.from

    decreases 256 - from
    invariant every row in 0..256 {
      times(ordered, row)
        <= times(old ordered, row)
          + if wanted.contains(row) { times(members[..min(_rest.from, count)], row) } else { 0 }
    }

    if at < count { ordered.push(members[at]) }
  }
}

// Whether these rows and columns are distinct, and all their pairings are available.
pub spec fn Layer.has_block(self, rows: [Line], columns: [Line]) -> Bool {
  rows.size > 0
    and columns.size > 0
    and are_distinct(rows)
    and are_distinct(columns)
    and every row in rows {
      every column in columns { @is_available(row.at, column.at) }
    }
}

pub spec fn are_distinct(lines: [Line]) -> Bool {
  every j in 0..lines.size {
    every i in 0..j { lines[i].at != lines[j].at }
  }
}

// Removes every pairing of these rows and columns.
pub simd fn Layer.remove(edit self, rows: [Line], columns: [Line]) {
  proved require @has_block(rows, columns)

  claim @table.height == old @table.height and @table.width == old @table.width
  claim every row: Size {
    every column: Size {
      @table.price_at(row, column)
        == if has_line(rows, row) and has_line(columns, column) {
          absent
        } else {
          (old @table).price_at(row, column)
        }
    }
  }

  claim offer_count(@table) == offer_count(old @table) - rows.size * columns.size
  claim 0 <= @offers_left() < (old self).offers_left()
  claim never panics
  claim terminates

  var set = RowSet.empty()
  for done, row in rows {
    invariant every each in 0..256 { set.contains(each) == has_line(rows[..done], each) }

    set.add(row.at)
  }

  for done, column in columns {
    invariant @table.is_valid() and @columns.size == @table.width
    invariant offer_count(@table) == offer_count(old @table) - rows.size * done
    invariant every at, each in @columns {
      each.listed == (old @columns)[at].listed
        and each.member_count == (old @columns)[at].member_count
    }

    invariant every at, each in @columns {
      every row in 0..256 {
        each.available.contains(row)
          == ((old @columns)[at].available.contains(row)
            and not (set.contains(row) and has_line(columns[..done], at)))
      }
    }

    invariant every row in 0..256 {
      @sizes[row] == size_of(@columns, row) + if set.contains(row) { done } else { 0 }
    }

    prove (old self).is_available(rows[0].at, column.at)
      and not has_line(columns[..done], column.at)
    prove every row in rows { (old self).is_available(row.at, column.at) }
    edit available = @columns[column.at].available
    available = available.without(set)
    clear_prices(edit @table, rows, column.at)
  }

  for done, row in rows {
    invariant every each in 0..256 {
      @sizes[each]
        == (old @sizes)[each] - if has_line(rows[..done], each) { columns.size } else { 0 }
    }

    prove set.contains(row.at) and not has_line(rows[..done], row.at)
    @sizes[row.at] -= u8(columns.size)
  }

  proof total_falls(old @sizes, @sizes, rows[0].at)
}

inline fn clear_prices(edit table: Table, rows: [Line], column: u8) {
  proved require table.is_valid() and column < table.width
  proved require are_distinct(rows)
    and every row in rows { table.price_at(row.at, column) != absent }

  claim never panics
  claim offer_count(table) == offer_count(old table) - rows.size
  claim table.is_valid() and table.height == old table.height and table.width == old table.width
  claim every row: Size {
    every at: Size {
      table.price_at(row, at)
        == if at == column and has_line(rows, row) { absent } else { (old table).price_at(row, at) }
    }
  }

  edit prices = table.column(column)
  for row in rows { prices[row.at] = absent }
}

pub spec fn has_line(lines: [Line], at: Int) -> Bool {
  any line in lines { line.at == at }
}

// Leaves a row out of all later groups. Takes its columns.
pub fn Layer.retire(edit self, row: u8, columns: [u8]) {
  proved require @are_columns_of(row, columns) and @row_size(row) > 0

  claim @table == old @table and 0 <= @offers_left() < (old self).offers_left()
  claim never panics
  claim terminates

  @sizes[row] = 0
  for done, column in columns {
    invariant every at, each in @columns {
      every other in 0..256 {
        each.available.contains(other)
          == ((old @columns)[at].available.contains(other)
            and not (other == row and columns[..done].has(u8(at))))
      }
    }

    @columns[column].available.remove(row)
  }

  prove every column in @columns { not column.available.contains(row) }
  proof total_falls(old @sizes, @sizes, row)
}
