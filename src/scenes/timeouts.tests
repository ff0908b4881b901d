// Clients that are silent, slow or stalled, and shutting down.
import server/scenarios { checkpoint, close, send_sigterm, wait, write_bytes }
import ./client {
  acknowledge, ask_for_fields, join, layout, needs, of_field, ok, publish, ready, receive, send,
  subscribe, views,
}
import ./setup {
  begin, both_fields, box, join_both, line, line_at, named, plain, pressure, publish_both,
  publish_half, u16s, watch, water, with_broker,
}

with scenarios

test "clients may be silent for days, once they have sent a frame" {
  with_broker(() => {
    _ = send("viewer", subscribe(line()) + ready(1))
    join_both()
    _ = receive("mute")
    wait(55s)
    expect not write_bytes("mute", [], 1s).is_closed()
    expect write_bytes("mute", [], 10s).is_closed()

    wait(72h, jumps: 10)
    publish_both(0)
    expect receive("viewer") == [line_at(0)]
  })
}

test "a client that has asked for the fields may be silent for days, and delays no shutdown" {
  with_broker(named.flags, () => {
    expect begin("viewer", []) + begin("silent", []) == []
    wait(72h, jumps: 10)
    expect send("viewer", subscribe(of_field(water, box(0, 4, 0)))) == [ok()]

    since = checkpoint()
    send_sigterm()
    expect since.exit_codes() == [0]
    expect checkpoint().at - since.at < 1000
  })
}

test "a frame may arrive a byte at a time" {
  with_broker(() => {
    _ = send("viewer", subscribe(line()) + ready(1))
    for byte in join(plain.whole) + publish(0, line(), [0, 1, 2, 3]) { _ = send("worker", [byte]) }
    expect receive("viewer") == [line_at(0)]
  })
}

test "parts may arrive a byte at a time, and show nothing until their frame is whole" {
  with_broker(named.flags, () => {
    watch("viewer", of_field(pressure, box(0, 1, 0)))
    for byte in ask_for_fields() + join(named.whole) + publish(0, both_fields(named.whole)) {
      expect receive("viewer") == []
      _ = send("worker", [byte])
    }

    expect receive("viewer") == [views(0, u16s([1000]))]
  })
}

test "half a frame is never shown, and another worker can take over the step" {
  with_broker(() => {
    _ = send("viewer", subscribe(line()) + ready(10))
    join_both()
    _ = send("left", publish_half(plain.left, 0))
    _ = send("right", publish_half(plain.right, 0)[..60])
    if each(true, false) { close("right") } else { wait(61s) }
    expect receive("viewer") == []

    expect send("heir", join(plain.right) + publish_half(plain.right, 0)).first() == ok()
    expect receive("viewer") == [line_at(0)]
  })
}

test "a worker may pause inside a large frame for under a minute" {
  with_broker("--grid 100x100x10 --cell-size 1", () => {
    (box, cells) = (layout([0, 100, 1, 0, 100, 1, 0, 10, 1]), List.filled(100_000, u8(7)))
    (bytes, at) = (publish(0, box, cells), each(52, 30_000, 99_000))
    _ = send("viewer", subscribe(line()) + ready(10))
    _ = send("worker", join([0, 100, 0, 100, 0, 10]) + bytes[..at])
    wait(55s)
    expect send("worker", bytes[at..] + publish(1, box, cells)[..at]) == []
    expect receive("viewer") == [views(0, [7, 7, 7, 7])]

    if each(true, false) { close("worker") } else { wait(61s) }
    wait(1s)
    expect send("heir", join([0, 100, 0, 100, 0, 10])).first() == ok()
    expect receive("viewer") == []
  })
}

test "a viewer that stops reading holds up nobody, and then sees only whole steps" {
  with_broker("--grid 100x100x10 --cell-size 1", () => {
    everything = layout([0, 100, 1, 0, 100, 1, 0, 10, 1])
    _ = send("stalled", subscribe(everything) + ready(100))
    _ = send("quick", subscribe(line()) + ready(100))
    _ = send("worker", join([0, 100, 0, 100, 0, 10]))
    for step in 0..6 {
      _ = send("worker", publish(step, everything, List.filled(100_000, u8(step))))
      expect receive("quick") == [views(step, List.filled(4, u8(step)))]
    }

    expect receive("stalled") == [0, 5].map(step => views(step, List.filled(100_000, u8(step))))
  })
}

test "a stalled viewer doesn't hold up other large views, and is dropped after a minute" {
  with_broker("--grid 100x100x10 --cell-size 1", () => {
    box = [0, 100, 1, 0, 100, 1, 0, 10, 1]
    cells = List.filled(100_000, u8(7))
    _ = send("stalled", subscribe(layout(box)) + ready(100))
    _ = send("worker", join([0, 100, 0, 100, 0, 10]) + publish(0, layout(box), cells))
    expect send("quick", subscribe(layout(box)) + ready(1)) == [ok(), views(0, cells)]
    close("quick")

    wait(55s)
    expect send("worker", acknowledge()) == []
    wait(20s)
    expect receive("worker") == [needs([])]
  })
}

test "a shutdown doesn't wait for an idle client" {
  with_broker(() => {
    expect send("worker", join(plain.whole)) == [ok(), needs([])]
    expect send("viewer", subscribe(line()) + ready(1)) == [ok()]
    since = checkpoint()
    send_sigterm()
    expect since.exit_codes() == [0]
    expect checkpoint().at - since.at < 1000
  })
}
