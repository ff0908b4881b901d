// Scenes with several fields, on the real main.
import server/scenarios
import ./scenes/client {
  acknowledge, ask_for_fields, join, layout, needs, of_field, ok, publish, ready, receive,
  refusal_code, send, subscribe, views,
}
import ./scenes/setup {
  begin, both_fields, box, join_as, named, pressure, report, true_part, u16s, watch, water,
  with_broker,
}

with scenarios

test "a viewer may have 16 views, each of a field that exists" {
  with_broker(named.flags, () => {
    row = of_field(water, box(0, 4, 0))
    watch("viewer", row.repeat(16))
    cases = [
      (row.repeat(17), 1),
      (layout(box(0, 4, 0)), 1),
      (row + [water], 1),
      (of_field(water, box(0, 5, 0)), 2),
      (of_field(2, box(0, 4, 0)), 8),
      (row + of_field(255, box(0, 4, 0)), 8),
    ]
    for i, (body, code) in cases {
      expect refusal_code("client-{i}", ask_for_fields() + subscribe(body)) == code
    }
  })
}

test "a view's size is counted at its own field's" {
  with_broker("--grid 1024x1024x2 --fields small:1,large:1024", () => {
    (everything, layer) = ([0, 1024, 1, 0, 1024, 1, 0, 2, 1], box(0, 1024, 0, 1024))
    watch("small", of_field(0, everything))
    watch("large", of_field(1, layer))
    too_large = each(of_field(1, everything), of_field(1, layer) + of_field(0, box(0, 1, 0)))
    expect refusal_code("greedy", ask_for_fields() + subscribe(too_large)) == 7
  })
}

test "a worker that never asks for the fields deals in the first alone" {
  with_broker(named.flags, () => {
    watch("pressure", of_field(pressure, box(1, 2, 0)))
    watch("water", of_field(water, box(0, 4, 1)))
    expect send("worker", join(named.whole)) == [ok(), needs(box(1, 2, 0))]
    _ = send("worker", publish(0, layout(box(0, 4, 0, 2)), u16s([1, 2, 3, 4, 5, 6, 7, 8])))
    expect receive("pressure") == [views(0, u16s([2, 3]))]
    expect receive("water") == []
  })
}

test "workers send just their needs, and a viewer misses only a step that lacks one of its values" {
  with_broker(named.flags, () => {
    var west = join_as("left", named.left), east = join_as("right", named.right)
    watch("first", of_field(water, box(0, 4, 1)) + of_field(pressure, box(1, 2, 0, 2), "yxz"), 1)
    lists = [west.entries(), east.entries()]
    expect lists[0] == [(water, box(0, 2, 1)), (pressure, box(1, 1, 0, 2))]
    for i, name in ["left", "right"] {
      report(name, 0, lists[i].flat_map(((field, spans)) => true_part(field, spans)))
    }

    cells = concat([[10, 11, 12, 13], u16s([1001, 1011, 1002, 1012])])
    expect receive("first") == [views(0, cells)]

    watch("second", of_field(pressure, box(1, 2, 0)), 0)
    report("left", 1, true_part(pressure, box(0, 2, 0, 2)))
    report("right", 1, both_fields(named.right))
    expect send("second", ready(1)) == [views(1, u16s([1001, 1002]))]
    expect send("first", ready(1)) == []

    report("left", 2, both_fields(named.left))
    report("right", 2, both_fields(named.right))
    expect receive("first") == [views(2, cells)]
  })
}

test "a view may draw on several parts, and where they overlap the earliest counts" {
  with_broker(named.flags, () => {
    _ = join_as("worker", named.whole)
    watch("viewer", of_field(water, box(0, 4, 0)))
    spaced = of_field(water, [0, 2, 2, 0, 1, 1, 0, 1, 1]) + [1, 2]
    solid = of_field(water, box(1, 4, 0)) + [5, 6, 7, 8]
    report("worker", 0, spaced + solid)
    expect receive("viewer") == [views(0, [1, 5, 2, 7])]
    report("worker", 1, solid + spaced)
    expect receive("viewer") == [views(1, [1, 5, 6, 7])]
    report("worker", 2, true_part(water, box(0, 2, 0)) + true_part(water, box(1, 2, 0)))
    expect receive("viewer") == []
  })
}

test "neither a border nor another field stands in for a value, and a move between fields is told" {
  with_broker(named.flags, () => {
    _ = join_as("left", named.left)
    var east = join_as("right", named.right)
    watch("near", of_field(water, box(1, 1, 0)))
    watch("far", of_field(water, box(2, 1, 0)))
    expect east.entries() == [(water, box(2, 1, 0))]
    report("left", 0, true_part(water, box(0, 3, 0, 2)))
    report("right", 0, true_part(pressure, box(2, 2, 0, 2)))
    expect receive("near") == [views(0, [1])]
    expect receive("far") == []

    expect send("far", subscribe(of_field(pressure, box(2, 1, 0))))
      == [ok(), views(0, u16s([1002]))]
    expect east.entries() == [(pressure, box(2, 1, 0))]
  })
}

test "clients that ask for the fields share a run with those that don't" {
  with_broker(named.flags, () => {
    watch("new", of_field(water, box(0, 4, 1)))
    expect send("left", join(named.left) + acknowledge() + client.look()) == [ok(), needs([]), ok()]
    _ = join_as("right", named.right)
    expect send("old", subscribe(layout(box(0, 4, 0))) + ready(1)) == [ok()]
    expect receive("left") == [needs(box(0, 2, 0))]

    report("left", 0, layout(box(0, 2, 0, 2)) + u16s([1000, 1001, 1010, 1011]))
    report("right", 0, both_fields(named.right))
    expect receive("old") == [views(0, u16s([1000, 1001, 1002, 1003]))]
    expect receive("new") == []
  })
}

test "a list of 1,024 needs over 64 fields can be answered entry by entry" {
  setting = List.filled_by(64, field => "f{field}:{field + 1}").join(",")
  with_broker("--grid 16x1x1 --fields {setting}", () => {
    for field in 0..64 {
      watch("viewer-{field}", List.filled_by(16, x => of_field(u8(field), box(x, 1, 0))).flatten())
    }

    [_, list] = begin("worker", join([0, 16, 0, 1, 0, 1])) else panic("an answer and a list")
    report("worker", 0, client.needs_entries(list).flat_map(((field, spans)) => {
      of_field(field, spans) + List.filled(Int(field) + 1, u8(spans[0]) + field)
    }))

    for field in 0..64 {
      cells = List.filled_by(16, x => List.filled(field + 1, u8(x + field))).flatten()
      expect receive("viewer-{field}") == [views(0, cells)]
    }
  })
}
