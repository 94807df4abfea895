import ./samples { model_of }

fn order_of(text: Str) -> Text {
  bridge = model_of(text)
  sections(bridge)
    .map(section => section.map(point => bridge.points[point].name).join(" "))
    .join(" | ")
}

test "masses keep the model's order" {
  expect order_of("mass c\nmass a\nmass b\nspring k c b") == "c | a | b"
}

test "a chain of joints follows the earlier mass, wherever it was declared" {
  expect order_of("joint y\nmass a\nmass b\njoint x\nspring k3 y b\nspring k2 y x\nspring k1 x a")
    == "a x y | b"
}

test "joints that no mass reaches come last" {
  expect order_of("joint x\njoint y\nspring k x y\nmotion v y\nmass a") == "a | x y"
}
