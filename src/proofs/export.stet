// Why the cells that are written are read back as the same numbers.
part of export

spec fn as_bytes(cells: [Text]) -> [List<u8>] { cells.map(cell => cell.bytes) }

// The cells are the time and then the positions, in decimal.
spec fn spells(cells: [Text], ms: Int, row: Positions) -> Bool {
  cells.size == 19 and cells[0] == signed_decimal(ms) and every leg in 0..6, joint in 0..3 {
    cells[1 + 3 * leg + joint] == signed_decimal(row[leg][joint])
  }
}

proof fn line_is_faithful(line: [Text], plan: Plan, at: Size, positions: Positions) {
  require at < plan.rows.size
  require spells(line, plan.rows[at].ms, positions), is_faithful_row(plan, at, positions)
  claim is_line_for(as_bytes(line), plan, at)

  prove every leg: Leg, joint: Joint {
    parsed_int(line[column_of(leg, joint)]) == positions[Int(leg)][Int(joint)]
  } by {
    int_reads_back(positions[Int(leg)][Int(joint)], 0)
  }
}
