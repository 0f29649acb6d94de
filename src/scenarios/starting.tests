// Starting the server, and shutting it down.
import tasks
import server/scenarios { checkpoint, run_command, send_sigterm, set_disk_fault, start, wait }
import ../main { logged_requests, send, send_then_read, serve_words, with_server, without_server }

with scenarios

test "a term's seed can't be changed" {
  with_server(() => {
    send_sigterm()
    outcome = run_command("{serve_words} --seed autumn")
    expect outcome.exit_code == 2 and outcome.stderr.contains("a term with another seed")

    start([])
    expect send("clerk", "SEED") == "OK spring"
  })
}

test "the server doesn't start with a time zone that it doesn't know" {
  without_server(() => {
    outcome = run_command("serve --listen 127.0.0.1:8090 --data data --seed spring --zone Chicago")
    expect outcome.exit_code == 2 and outcome.stderr.contains("--zone must name a time zone")
  })
}

test "a shutdown doesn't wait for an idle clerk" {
  with_server(() => {
    expect send("office", "SUMMON A") == "OK"
    since = checkpoint()
    send_sigterm()
    expect since.exit_codes() == [0]
    expect checkpoint().at - since.at < 1000
  })
}

// With the faster disk the time runs out between two requests, and with the slower during one.
test "a shutdown partway through a batch answers each request that it carried out" {
  with_server(() => {
    (sync_time, last_reply) = each((300ms, ""), (2_500ms, "ERR unconfirmed\n"))
    set_disk_fault(:slow(sync_time))
    roll = List.filled_by(100, number => "SUMMON J{number}\n").join("")
    (replies, _) = tasks.all(
      () => send_then_read(roll),
      () => {
        wait(1s)
        send_sigterm()
      },
    )

    confirmed = replies.count("OK\n")
    expect confirmed > 0 and replies == "OK\n".repeat(confirmed) + last_reply

    set_disk_fault(:ok)
    start([])
    expect logged_requests().size == replies.lines().size
  })
}
