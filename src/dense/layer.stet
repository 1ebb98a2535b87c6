// The offers of one table that are in no group yet. It stands in for a layer of ../grid.

import masks
import ../grid { sampled_columns }
import ./row_set { RowSet }
import ./tables { Table, absent, band }

pub type Layer {
  // A price is made absent when it joins a group, so those that remain at the end are leftovers.
  pub readonly table: Table,
  columns: List<Column>,

  // Each column's rows, in the order that the grid would have them. That order breaks ties.
  members: List<u8>,

  // How many offers each row has left, or 0 if it's retired.
  sizes: [u8; 256],
}
  claim @table.is_valid() and @columns.size == @table.width
  claim every at, column in @columns {
    every row in 0..256 {
      if column.available.contains(row) { @table.price_at(row, at) != absent }
    }
  }

// As in the grid, `listed` may still have rows that are no longer `available`.
data Column { available: RowSet, listed: RowSet, member_count: u8 }

// A row or a column, and its share of a price. A share may be negative.
pub data Line { at: u8, part: i32 }

pub simd fn Layer.new(take table: Table) -> Layer {
  proved require table.is_valid()

  claim result.table == old table

  var members = List.filled(table.prices.size, u8(0)), sizes = [u8(0); 256]
  var columns = List<Column>()
  columns.reserve_exact(table.width)
  for column in 0..table.width {
    invariant columns.size == column
    invariant every at, done in columns {
      every row in 0..256 {
        done.available.contains(row) == (table.price_at(row, at) != absent)
      }
    }

    prices = table.column(column)
    for row, price in prices { sizes[row] += u8(price != absent) }

    rows = RowSet.matching(prices, price => price != absent)
    edit listed = members.chunk(column, table.height)
    var count = 0
    for row in rows.rows() {
      listed[count] = row
      count += 1
    }

    columns.push(Column { available: rows, listed: rows, member_count: u8(count) })
  }

  Layer { table, columns, members, sizes }
}

pub inline fn Layer.available(self, column: u8) -> RowSet { @columns[column].available }

// Returns the first of the rows with the most offers left, unless none has two.
pub simd fn Layer.longest_row(self) -> u8? {
  var best: u16 = 0
  for row in 0..256 { best = max(best, (u16(@sizes[row]) << 8) | u16(255 - row)) }
  if best >> 8 < 2 { none } else { u8(255 - (best & 255)) }
}

// Sets `found` to the columns where a row has offers left, in ascending order.
pub inline fn Layer.find_columns(self, row: u8, edit found: List<u8>) {
  found.grow_to(@columns.size, 0)
  var count = 0
  for at, column in @columns {
    found[count] = u8(at)
    count += Int(column.available.has(row))
  }

  found.truncate(count)
}

// The rows that share a sampled column with the seed. In the grid's order, the seed comes first,
// and then each sampled column's members that are `new` in it.
pub data Neighbors { seed: u8, rows: RowSet, samples: [Sample; sampled_columns] }

pub data Sample { column: u8 = 0, new: RowSet = RowSet.empty() }

// Takes the seed's columns.
pub simd fn Layer.neighbors(edit self, seed: u8, columns: [u8]) -> Neighbors {
  claim @table == old @table

  // The shortest columns go first, and then the earliest.
  count = min(columns.size, sampled_columns)
  var keys = [u16(0xffff); sampled_columns]
  for at in 0..count {
    column = columns[at * columns.size / count]
    keys[at] = (u16(@columns[column].member_count) << 8) | column
  }

  var found = Neighbors { seed, rows: RowSet.empty(), samples: [Sample {}; sampled_columns] }
  for key in keys[..count] {
    var position: u16 = 0
    for other in keys { position += u16(other < key) }
    found.samples[position].column = u8(key & 255)
  }

  found.rows.add(seed)
  for edit sample in found.samples[..count] {
    edit column = @columns[sample.column]
    stale = column.listed.without(column.available).without(found.rows)
    if not stale.is_empty() {
      edit members = @members.chunk(sample.column, @table.height)
      column.member_count = swap_remove_all(edit members, column.member_count, stale)
      column.listed = column.listed.without(stale)
    }

    sample.new = column.available.without(found.rows)
    found.rows = found.rows.union(column.available)
  }

  found
}

// Has the effect of a `swap_remove` for each stale member, from the first on. Returns how many of
// the `count` members remain.
inline fn swap_remove_all(edit members: [u8], count: u8, stale: RowSet) -> u8 {
  kept = count - u8(stale.count())

  // The holes are filled from the end, by the members there that stay.
  var fillers = [u8(0); 256], found: u8 = 0
  for member in reverse members[kept..count] {
    fillers[found] = member
    found += u8(not stale.has(member))
  }

  if found == 0 { return kept }
  var holes = stale.positions_in(members[..Int(kept).round_up(band)]).words, word = 0
  for filler in fillers[..found] {
    while holes[word] == 0 { word += 1 }
    members[64 * word + masks.first_set_bit(holes[word])] = filler
    holes[word] = masks.clear_first_set_bit(holes[word])
  }

  kept
}

// Returns the first of some neighbors in the grid's order. They mustn't include the seed.
pub inline fn Layer.first_of(self, neighbors: Neighbors, rows: RowSet) -> u8 {
  for sample in neighbors.samples {
    if sample.new.intersection(rows).is_empty() { continue }
    members = @members.chunk(sample.column, @table.height)
    return members[rows.positions_in(members).first()]
  }

  panic("the rows are neighbors")
}

// Visits some neighbors in the grid's order.
pub inline fn Layer.each_in_order(self, neighbors: Neighbors, rows: RowSet, visit: fn(u8)) {
  if rows.has(neighbors.seed) { visit(neighbors.seed) }
  for sample in neighbors.samples {
    wanted = sample.new.intersection(rows)
    if wanted.is_empty() { continue }
    members = @members.chunk(sample.column, @table.height)
    for at in wanted.positions_in(members).rows() {
      if at < @columns[sample.column].member_count { visit(members[at]) }
    }
  }
}

// Removes every pairing of these rows and columns.
pub simd fn Layer.remove(edit self, rows: [Line], columns: [Line]) {
  claim @table.height == old @table.height and @table.width == old @table.width
  claim every row in rows {
    every column in columns { (old @table).price_at(row.at, column.at) != absent }
  }

  claim every row: Size {
    every column: Size {
      @table.price_at(row, column)
        == if has_line(rows, row) and has_line(columns, column) {
          absent
        } else {
          (old @table).price_at(row, column)
        }
    }
  }

  var set = RowSet.empty()
  for done, row in rows {
    invariant every each in 0..256 { set.contains(each) == has_line(rows[..done], each) }

    set.add(row.at)
    @sizes[row.at] -= u8(columns.size)
  }

  for done, column in columns {
    invariant @table.is_valid() and @columns.size == @table.width
    invariant @table.height == old @table.height and @table.width == old @table.width
    invariant every at, each in @columns {
      every row in 0..256 {
        if each.available.contains(row) { @table.price_at(row, at) != absent }
      }
    }

    invariant every row in rows {
      every earlier in columns[..done] { (old @table).price_at(row.at, earlier.at) != absent }
    }

    invariant every row: Size {
      every at: Size {
        @table.price_at(row, at)
          == if has_line(rows, row) and has_line(columns[..done], at) {
            absent
          } else {
            (old @table).price_at(row, at)
          }
      }
    }

    edit available = @columns[column.at].available
    if not set.without(available).is_empty() {
      panic("a group has only pairings that were offered")
    }

    available = available.without(set)
    clear_prices(edit @table, rows, column.at)
  }
}

inline fn clear_prices(edit table: Table, rows: [Line], column: u8) {
  proved require table.is_valid() and column < table.width

  claim table.is_valid() and table.height == old table.height and table.width == old table.width
  claim every row: Size {
    every at: Size {
      table.price_at(row, at)
        == if at == column and has_line(rows, row) { absent } else { (old table).price_at(row, at) }
    }
  }

  edit prices = table.column(column)
  spec before = copy prices
  for done, row in rows {
    invariant every at, price in prices {
      price == if has_line(rows[..done], at) { absent } else { before[at] }
    }

    prices[row.at] = absent
  }

  prove every at in 0..column { (at + 1) * table.height <= column * table.height }
  prove every at in column + 1..256 { (column + 1) * table.height <= at * table.height }
}

pub spec fn has_line(lines: [Line], at: Int) -> Bool {
  any line in lines { line.at == at }
}

// Leaves a row out of all later groups. Takes its columns.
pub fn Layer.retire(edit self, row: u8, columns: [u8]) {
  claim @table == old @table

  @sizes[row] = 0
  for column in columns { @columns[column].available.remove(row) }
}
