import ../rules/samples { art, code, layout_of }

// The form is that of `load`.
fn rows_in(field: LinkField, typed: Str, chosen: List<Id> = []) -> List<Row> {
  game = layout_of([
    code("load", 1),
    art("Cave_map", 1),
    art("cave", 1),
    code("cave_loader", 1),
  ])
  field.rows(game, 0, chosen, typed)
}

test "a field lists the other pieces of its kind that match in any case, with a whole name first" {
  field = each(LinkField.reads, LinkField.fetches)
  expect rows_in(field, each("", "CAV")) == [:piece(1), :piece(2)]
  expect rows_in(field, "cave") == [:piece(2), :piece(1)]
  expect rows_in(field, "", chosen: [1]) == [:piece(2)]
  expect rows_in(:calls, "") == [:piece(3)]
}

test "a whole name that can't be chosen is refused ahead of the other matches, if there are any" {
  expect rows_in(:reads, "cave", chosen: [2]) == [:refusal("cave is already chosen"), :piece(1)]
  expect rows_in(:calls, "cave") == [:refusal("cave can't go in Calls"), :piece(3)]
  expect rows_in(:calls, "load") == [:refusal("load can't go in Calls"), :piece(3)]
  expect rows_in(:reads, "cave", chosen: [1, 2]).is_empty()
}
