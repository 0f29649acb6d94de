// How lines are read from a connection, and how their replies get back.
import net
import server/scenarios { close, wait, write_bytes }
import ../main { expect_replies, send, send_then_read, summon_eight, with_server }

with scenarios

test "a slip in a command leaves the connection open" {
  with_server(() => {
    expect send("office", "SUMMON") == "ERR wrong-arguments"
    expect send("office", "SUMMON a") == "ERR bad-juror"
    expect send("office", "SUMMON A B A") == "ERR repeated-juror A"
    for size in ["0", "-1", "x", "9223372036854775808"] {
      expect send("office", "DRAW lee {size}") == "ERR bad-size"
      expect send("office", "EXTEND lee {size}") == "ERR bad-size"
    }

    expect send("office", "DEFER A 2027-02-29") == "ERR bad-date"
    expect send("office", "DRAW = 1") == "ERR bad-panel"
    expect send("office", "DRAW kim 1 FOR =") == "ERR bad-panel"
    expect send("office", "DRAW kim 0 FOR lee") == "ERR bad-size"
    for verb in ["AVAILABLE", "TRIAL"] {
      expect send("office", "{verb} =") == "ERR bad-panel"
      expect send("office", "{verb} lee cho") == "ERR wrong-arguments"
    }

    expect send("office", "EXTEND = 1") == "ERR bad-panel"
    expect send("office", "EXTEND lee") == "ERR wrong-arguments"
    expect send("office", "TRIAL") == "ERR wrong-arguments"
    for rest in ["FOR", "for lee", "FOR lee cho"] {
      expect send("office", "DRAW kim 1 {rest}") == "ERR wrong-arguments"
    }

    expect send("office", " SUMMON  A B\r") == "OK"
  })
}

test "a line that isn't a command closes the connection, and the lines after it aren't run" {
  with_server(() => {
    (line, expected) = each(
      ("HELLO", "ERR unknown-command\n"),
      ("SUMMON {"B".repeat(64 << 10)}", "ERR line-too-long\n"),
    )
    reply = write_bytes("stranger", "{line}\nSUMMON A\n", 1s)
    expect reply.bytes() == expected.bytes
    expect reply.is_closed()
    expect send("clerk", "JUROR A") == "ERR no-such-juror A"
  })
}

test "two commands that are joined by a carriage return are refused, and summon nobody" {
  with_server(() => {
    summon_eight()
    expect_replies("clerk", [
      ("DRAW lee 3", "OK G C B"),
      ("SUMMON I\rSUMMON J\r", "ERR carriage-return"),
      ("SERVE lee G \rC", "ERR carriage-return"),
      ("JUROR SUMMON", "ERR no-such-juror SUMMON"),
      ("AVAILABLE", "OK 5"),
      ("SUMMON I\r J\r", "OK"),
      ("\rAVAILABLE\r\r", "OK 7"),
    ])
  })
}

// The clerk may have been sending DRAW lee 12.
test "a line that's cut off by a lost connection isn't run" {
  with_server(() => {
    summon_eight()
    expect write_bytes("clerk", "DRAW lee 1", 1s).bytes().is_empty()
    close("clerk")
    wait(1s)
    expect send("other", "PANEL lee") == "ERR no-such-panel lee"
  })
}

test "a few lines that arrive together are all run, though the clerk doesn't wait for a reply" {
  with_server(() => {
    _ = Net.write(net.connect("127.0.0.1", 8090), "SUMMON A\nSUMMON B\nSUMMON C\nSUMMON D\n")
    wait(1s)
    expect send("other", "AVAILABLE") == "OK 4"
  })
}

// The jurors who were summoned the first time get long replies, which fill the connection while the
// office is still sending.
test "an interrupted roll can be sent again, all of it before any reply is read" {
  with_server(() => {
    ids = List.filled_by(6_000, number => number.zero_pad(32))
    roll = ids.map(id => "SUMMON {id}\n")
    expect send_then_read(roll[..5_999].join("")) == "OK\n".repeat(5_999)
    expect send_then_read(roll.join(""))
      == ids[..5_999].map(id => "ERR already-summoned {id}\n").join("") + "OK\n"
  })
}

// All the replies to these batches, from a new server with a pool of 100 and a panel of 10.
fn replies_to(batches: [Text]) -> Text {
  var replies = ""
  with_server(() => {
    ids = List.filled_by(100, number => number.zero_pad(32))
    expect send("office", "SUMMON {ids.join(" ")}") == "OK"
    expect send("office", "DRAW lee 10").starts_with("OK")
    for batch in batches { replies.add(send_then_read(batch)) }
  })

  replies
}

// Each kind of reply fills the connection while lines are still being sent. They're padded so that
// they fill it too.
test "lines that are all sent before any reply is read get what they would one at a time" {
  id = "0".repeat(32)
  (rounds, round) = each(
    (100, "DRAW room-# 90\nCLOSE room-#"),
    (3_000, "SUMMON {id}"),
    (3_000, "SUMMON {id} {id}"),
    (500, "MEMBERS lee"),
    (50, "LOG"),
  )
  last = each("SUMMON Z", "HELLO", "SUMMON {"Z".repeat(64 << 10)}")

  var lines = List<Text>()
  for number in 0..rounds {
    for line in round.replace("#", "{number}").lines() {
      lines.push("{line.pad_end(500_000 / rounds)}\n")
    }
  }

  lines.push("{last}\n")
  expect replies_to([lines.join("")]) == replies_to(lines)
}
