// Posting a log.
import tasks
import server/scenarios { anonymous }
import /src/main { with_server }
import ./helpers { admin, client, post_log }
import ./sample_logs { short_log }

test "only a license server posts events" with scenarios {
  with_server(() => {
    expect post_log(client(each("department", "buyer"), "north"), short_log).status() == 403
    expect post_log(admin(), short_log).status() == 403
    expect post_log(anonymous(), short_log).status() == 401
  })
}

test "a log that's posted again is saved once, but another server's is its own" with scenarios {
  with_server(() => {
    expect post_log(client("server", "north"), short_log[..3]).body == `{"added":3,"duplicates":0}`
    expect post_log(client("server", "north"), short_log).body == `{"added":1,"duplicates":3}`
    expect post_log(client("server", "south"), short_log).body == `{"added":4,"duplicates":0}`
  })
}

test "a batch with a conflicting or malformed event saves nothing" with scenarios {
  with_server(() => {
    north = client("server", "north")
    _ = post_log(north, short_log)
    expect post_log(north, ["08:00 restart", "09:05 restart"]).status() == 409
    expect post_log(north, ["08:00 restart", "12:00 checkout ann matlab"]).status() == 400
    expect post_log(north, ["08:00 restart", "12:00 reboot"]).status() == 400
    expect post_log(north, ["08:00 restart", "25:00 restart"]).status() == 400
    expect post_log(north, ["08:00 restart"]).int_at("added") == 1
  })
}

test "when a log is posted three times at once, each event is added once" with scenarios {
  with_server(() => {
    north = client("server", "north")
    replies = simulate(only: [], () => tasks.map_index(3, _ => post_log(north, short_log)))
    expect replies.sum(reply => reply.int_at("added")) == 4
  })
}

test "whatever fails, an acknowledged batch is kept, and none is half saved" with scenarios {
  with_server(() => {
    servers = [client("server", "north"), client("server", "south")]
    replies = simulate(() => tasks.map_index(2, i => post_log(servers[i], short_log)))
    for i, reply in replies {
      kept = post_log(servers[i], short_log).int_at("duplicates")
      expect kept == 4 or kept == 0 and reply.end is not :status(200)
    }
  })
}
