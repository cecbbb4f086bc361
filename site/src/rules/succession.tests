fn given(first: Year, last: Year) -> Label { Label { text: "", given: Span { first, last } } }

fn tenures(changes: List<Label>) -> List<Text> {
  labels = [original("")] + changes
  labels.map(label => label.tenure(labels).words())
}

test "a label that's never changed is always in use" { expect tenures([]) == ["any year"] }

test "both labels are in use in the year of a change" {
  expect tenures([given(1903, 1903)]) == ["until 1903", "from 1903"]
}

test "both labels are in use throughout a loosely dated change" {
  expect tenures([given(1920, 1929)]) == ["until 1929", "from 1920"]
}

test "changes may be recorded in any order" {
  expect tenures([given(1958, 1958), given(1903, 1903)]) == ["until 1903", "from 1958", "1903–1958"]
}

test "if the order of two changes is unknown, either may have been the last" {
  expect tenures([given(1920, 1929), given(1925, 1925)]) == ["until 1925", "from 1920", "from 1925"]
  expect tenures([given(1903, 1903), given(1903, 1903)]) == ["until 1903", "from 1903", "from 1903"]
}
