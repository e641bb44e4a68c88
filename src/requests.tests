// The receiver asks again for the packets that it lacks.
import server/scenarios {
  DiskFault, becomes_true, checkpoint, main_host, set_disk_fault, udp_connect_to, wait, write_bytes,
}
import /share/examples
import /share/wire { Packet }
import ./rig/by_hand { nack, send }
import ./rig/scenes { stretches_of, with_receiver }

with scenarios

test "a gap is asked for until it's filled, or the sender's buffer has moved past it" {
  with_receiver(() => {
    expect send(examples.packet(500, 0)) is none
    expect send(examples.packet(500, 4)) == nack([1, 2, 3], sent: 5)
    wait(1s)
    expect send(examples.packet(500, 2)) == nack([1, 3], sent: 3)
    wait(1s)
    expect send(examples.packet(500, 5, oldest: 2)) == nack([3], sent: 6)
    wait(1s)
    expect send(examples.packet(500, 3)) is none
  })
}

test "a heartbeat shows that the last packets were lost" {
  with_receiver(() => {
    expect send(examples.packet(120, 0)) is none
    expect send(examples.heartbeat(120, 0, 3)) == nack([1, 2], sent: 3)
  })
}

test "a request says which heartbeat it was made after" {
  with_receiver(() => {
    heartbeat = Packet { ..examples.fillable(examples.heartbeat(120, 0, 2)), beat: 9 }
    expect send(heartbeat) == nack([0, 1], sent: 2, beat: 9)
  })
}

test "packets that are saved together are each answered at their own car's latest address" {
  with_receiver(() => {
    for address in ["moved", "other"] { udp_connect_to(address, 8090) }

    main_host().pause(1s)
    _ = send(examples.packet(200, 0))
    _ = send(examples.packet(200, 2), from: "moved")
    _ = send(Packet { ..examples.packet(200, 3), run: "west" }, from: "other")
    wait(1s)

    expect wire.decode_reply("east", write_bytes("moved", [], 50ms).bytes()) == nack([1], sent: 3)
    expect wire.decode_reply("west", write_bytes("other", [], 50ms).bytes())
      == nack([0, 1, 2], sent: 4)
    expect write_bytes("car", [], 50ms).bytes().is_empty()
  })
}

test "the receiver outlasts a failing disk, and then asks for what it couldn't save" {
  with_receiver(() => {
    since = checkpoint()
    _ = send(examples.packet(120, 0))
    set_disk_fault(each(DiskFault.error, DiskFault.full))
    for _ in 0..6 {
      _ = send(examples.packet(120, 1))
      wait(1s)
    }

    set_disk_fault(:ok)
    expect becomes_true(1m, () => send(examples.heartbeat(120, 0, 3)) is some(:nack(_, _)))
    for number in 1..3 { _ = send(examples.packet(120, number)) }

    expect stretches_of("east") == ["measured,1000.000,1119.000,,,"]
    expect since.exit_codes().is_empty()
  })
}
