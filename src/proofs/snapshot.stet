// Why a snapshot brings the state back. It rests on the transects' rows coming first, since a
// parcel that's restored ahead of its surveys would lose its acknowledgment.
part of coast

spec fn is_row_at(coast: Coast, at: Int, row: Row) -> Bool {
  transects = coast.transects.entry_list()
  parcels = coast.parcels.by_name.entry_list()
  match row {
    :transect(name, _) | :transect_with_breaks(name, _, _) =>
      transects.get(at) is some(entry) and entry.key == name and row.holds(entry.value)
    :parcel(name, parcel) => parcels.get(at - transects.size) is some(entry)
      and entry.key == name
      and entry.value == parcel
  }
}

spec fn are_rows_of(coast: Coast, rows: [Row]) -> Bool {
  rows.size == coast.transects.size + coast.parcels.by_name.size
    and every at, row in rows { is_row_at(coast, at, row) }
}

fn rows_of(coast: Coast) -> List<Row> {
  claim are_rows_of(coast, result)

  var rows = List<Row>()
  coast.each_row(row => {
    // The rows so far are the transects and then the parcels, in their maps' order.
    invariant every at, each in rows { is_row_at(coast, at, each) }

    rows.push(row)
  })

  rows
}

// The first `count` entries of `saved` are in `restored`, and no others are.
spec fn has_first<V: Key>(restored: Map<Name, V>, saved: Map<Name, V>, count: Int) -> Bool {
  (every name, _ in restored { saved.has(name) }) and every at, entry in saved.entry_list() {
    if at < count { restored.get(entry.key) == entry.value } else { not restored.has(entry.key) }
  }
}

fn restore_rows(rows: [Row], coast: Coast) -> Coast {
  proved require are_rows_of(coast, rows)

  claim every name: Name { result.transects.get(name) == coast.transects.get(name) }
  claim every name: Name {
    result.parcels.by_name.get(name) == coast.parcels.by_name.get(name)
  }

  var restored = Coast.new()
  for at, row in rows {
    invariant has_first(restored.transects, coast.transects, at)
    invariant has_first(restored.parcels.by_name, coast.parcels.by_name, at - coast.transects.size)

    prove is_row_at(coast, at, row)
    restored.restore(row)
  }

  restored
}
