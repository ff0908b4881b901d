// What a viewer is sent, and how much it may ask for.
import server/scenarios { close, wait }
import ./client {
  acknowledge, ask_for_fields, join, layout, needs, of_field, ok, publish, ready, receive,
  refusal_code, send, subscribe, views,
}
import ./setup {
  both_fields, box, join_as, join_both, line, line_at, named, pressure, publish_both, report,
  true_part, u16s, watch, water, with_broker,
}

with scenarios

test "a viewer gets its planes and boxes in its own spacing and order" {
  with_broker(() => {
    plane = layout([0, 4, 1, 1, 1, 1, 0, 2, 1], "zxy")
    box = layout([1, 2, 2, 0, 2, 2, 0, 2, 1], "yxz")
    expect send("viewer", subscribe(plane + box) + ready(1)) == [ok()]
    join_both()
    publish_both(0)
    expect receive("viewer")
      == [views(0, [4, 16, 5, 17, 6, 18, 7, 19, 1, 9, 3, 11, 13, 21, 15, 23])]
  })
}

test "a viewer that isn't ready skips to the latest step" {
  with_broker(() => {
    _ = send("viewer", subscribe(line()) + ready(1))
    join_both()
    for step in 0..4 { publish_both(step) }
    expect receive("viewer") == [line_at(0)]
    wait(2h)
    expect send("viewer", ready(1)) == [line_at(3)]
    expect send("viewer", ready(5)) == []
    expect send("viewer", ready(0)) == []
    publish_both(4)
    expect receive("viewer") == []
  })
}

test "a new subscription replaces the old one, and starts from the latest step" {
  with_broker(() => {
    join_both()
    publish_both(1)
    expect send("viewer", subscribe(line()) + ready(10)) == [ok(), line_at(1)]
    expect send("viewer", subscribe(layout([3, 1, 1, 2, 1, 1, 1, 1, 1]))) == [ok(), views(1, [47])]
    expect send("viewer", subscribe([])) == [ok()]
    publish_both(2)
    expect receive("viewer") == []
  })
}

test "a view may draw on several parts, and where they overlap the earliest counts" {
  with_broker(named.flags, () => {
    _ = join_as("worker", named.whole)
    watch("viewer", of_field(water, box(0, 4, 0)))
    spaced = of_field(water, [0, 2, 2, 0, 1, 1, 0, 1, 1]) + [1, 2]
    solid = of_field(water, box(1, 4, 0)) + [5, 6, 7, 8]
    report("worker", 0, spaced + solid)
    expect receive("viewer") == [views(0, [1, 5, 2, 7])]
    report("worker", 1, solid + spaced)
    expect receive("viewer") == [views(1, [1, 5, 6, 7])]
    report("worker", 2, true_part(water, box(0, 2, 0)) + true_part(water, box(1, 2, 0)))
    expect receive("viewer") == []
  })
}

test "neither a border nor another field stands in for a value, and a move between fields is told" {
  with_broker(named.flags, () => {
    _ = join_as("left", named.left)
    var east = join_as("right", named.right)
    watch("near", of_field(water, box(1, 1, 0)))
    watch("far", of_field(water, box(2, 1, 0)))
    expect east.entries() == [(water, box(2, 1, 0))]
    report("left", 0, true_part(water, box(0, 3, 0, 2)))
    report("right", 0, true_part(pressure, box(2, 2, 0, 2)))
    expect receive("near") == [views(0, [1])]
    expect receive("far") == []

    expect send("far", subscribe(of_field(pressure, box(2, 1, 0))))
      == [ok(), views(0, u16s([1002]))]
    expect east.entries() == [(pressure, box(2, 1, 0))]
  })
}

test "a worker that never asks for the fields deals in the first alone" {
  with_broker(named.flags, () => {
    watch("pressure", of_field(pressure, box(1, 2, 0)))
    watch("water", of_field(water, box(0, 4, 1)))
    expect send("worker", join(named.whole)) == [ok(), needs(box(1, 2, 0))]
    _ = send("worker", publish(0, layout(box(0, 4, 0, 2)), u16s([1, 2, 3, 4, 5, 6, 7, 8])))
    expect receive("pressure") == [views(0, u16s([2, 3]))]
    expect receive("water") == []
  })
}

test "clients that ask for the fields share a run with those that don't" {
  with_broker(named.flags, () => {
    watch("new", of_field(water, box(0, 4, 1)))
    expect send("left", join(named.left) + acknowledge() + client.look()) == [ok(), needs([]), ok()]
    _ = join_as("right", named.right)
    expect send("old", subscribe(layout(box(0, 4, 0))) + ready(1)) == [ok()]
    expect receive("left") == [needs(box(0, 2, 0))]

    report("left", 0, layout(box(0, 2, 0, 2)) + u16s([1000, 1001, 1010, 1011]))
    report("right", 0, both_fields(named.right))
    expect receive("old") == [views(0, u16s([1000, 1001, 1002, 1003]))]
    expect receive("new") == []
  })
}

test "a viewer may have 16 views, and all viewers together 1,024" {
  with_broker(() => {
    join_both()
    publish_both(0)
    sixteen = List.filled_by(16, i => layout([i % 4, 1, 1, i / 4 % 3, 1, 1, i / 12, 1, 1]))
    for i in 0..64 {
      expect send("viewer-{i}", subscribe(sixteen.flatten()) + ready(1))
        == [ok(), views(0, List.filled_by(16, cell => u8(cell)))]
    }

    expect refusal_code("one-more", subscribe(line())) == 5
    close("viewer-0")
    wait(1s)
    expect send("heir", subscribe(line()) + ready(1)) == [ok(), line_at(0)]
  })
}

test "a viewer may have 16 views, each of a field that exists" {
  with_broker(named.flags, () => {
    row = of_field(water, box(0, 4, 0))
    watch("viewer", row.repeat(16))
    cases = [
      (row.repeat(17), 1),
      (layout(box(0, 4, 0)), 1),
      (row + [water], 1),
      (of_field(water, box(0, 5, 0)), 2),
      (of_field(2, box(0, 4, 0)), 8),
      (row + of_field(255, box(0, 4, 0)), 8),
    ]
    for i, (body, code) in cases {
      expect refusal_code("client-{i}", ask_for_fields() + subscribe(body)) == code
    }
  })
}

test "a view's size is counted at its own field's" {
  with_broker("--grid 1024x1024x2 --fields small:1,large:1024", () => {
    (everything, layer) = ([0, 1024, 1, 0, 1024, 1, 0, 2, 1], box(0, 1024, 0, 1024))
    watch("small", of_field(0, everything))
    watch("large", of_field(1, layer))
    too_large = each(of_field(1, everything), of_field(1, layer) + of_field(0, box(0, 1, 0)))
    expect refusal_code("greedy", ask_for_fields() + subscribe(too_large)) == 7
  })
}
