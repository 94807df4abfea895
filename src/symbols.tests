const west = Spot { x: 22, y: 50 }
const east = Spot { x: 78, y: 50 }

fn eastward(head_sets: Quantity) -> Text { link([west, east], head_sets).into_text() }

test "the half arrow is at the head, whichever end sets the force" {
  expect eastward(each(Quantity.all)).contains("class='link' d='M22,50 L78,50 L66,43'")
}

test "the causal stroke is at the end that sets the speed" {
  expect eastward(:speed).contains("class='cause' d='M78,43 L78,57'")
  expect eastward(:force).contains("class='cause' d='M22,43 L22,57'")
}
