// Scenes with several fields, on the real main.
import server/scenarios
import ./scenes/client { join, of_field, ready, receive, send, views }
import ./scenes/setup {
  begin, both_fields, box, join_as, named, pressure, report, true_part, u16s, watch, water,
  with_broker,
}

with scenarios

test "workers send just their needs, and a viewer misses only a step that lacks one of its values" {
  with_broker(named.flags, () => {
    var west = join_as("left", named.left), east = join_as("right", named.right)
    watch("first", of_field(water, box(0, 4, 1)) + of_field(pressure, box(1, 2, 0, 2), "yxz"), 1)
    lists = [west.entries(), east.entries()]
    expect lists[0] == [(water, box(0, 2, 1)), (pressure, box(1, 1, 0, 2))]
    for i, name in ["left", "right"] {
      report(name, 0, lists[i].flat_map(((field, spans)) => true_part(field, spans)))
    }

    cells = concat([[10, 11, 12, 13], u16s([1001, 1011, 1002, 1012])])
    expect receive("first") == [views(0, cells)]

    watch("second", of_field(pressure, box(1, 2, 0)), 0)
    report("left", 1, true_part(pressure, box(0, 2, 0, 2)))
    report("right", 1, both_fields(named.right))
    expect send("second", ready(1)) == [views(1, u16s([1001, 1002]))]
    expect send("first", ready(1)) == []

    report("left", 2, both_fields(named.left))
    report("right", 2, both_fields(named.right))
    expect receive("first") == [views(2, cells)]
  })
}

test "a list of 1,024 needs over 64 fields can be answered entry by entry" {
  setting = List.filled_by(64, field => "f{field}:{field + 1}").join(",")
  with_broker("--grid 16x1x1 --fields {setting}", () => {
    for field in 0..64 {
      watch("viewer-{field}", List.filled_by(16, x => of_field(u8(field), box(x, 1, 0))).flatten())
    }

    [_, list] = begin("worker", join([0, 16, 0, 1, 0, 1])) else panic("an answer and a list")
    report("worker", 0, client.needs_entries(list).flat_map(((field, spans)) => {
      of_field(field, spans) + List.filled(Int(field) + 1, u8(spans[0]) + field)
    }))

    for field in 0..64 {
      cells = List.filled_by(16, x => List.filled(field + 1, u8(x + field))).flatten()
      expect receive("viewer-{field}") == [views(0, cells)]
    }
  })
}
