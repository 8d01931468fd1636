// Tests of what the running server keeps of a visitor's ID. They read its files.
import codec
import siphash
import server/scenarios { kill, main_host, power_loss, start, wait }
import ./scenes {
  add_server, add_site, post_views, set_clock, sign_up, total_of, view_of, with_server,
}

with scenarios

type Key = [u8; 16]

// Every key that the server could have made from random bytes so far.
fn drawn_keys() -> List<Key> {
  Random.bytes.calls.filter_map(call => {
    drawn = try call.result
    if drawn.size != 16 { return none }
    var key: Key = [0; 16]
    key.copy_from(drawn)
    key
  })
}

// Whether any file has the hash of this ID under this key. The store flips the top bit of a number
// in a row's key, so this looks for the other seven bytes. It also escapes a few bytes, so this
// misses a few hashes in a hundred, and a test has to try several IDs.
fn is_in_files(visitor: Str, key: Key) -> Bool {
  hash = siphash.siphash(key, visitor)
  main_host().edit_disk(disk => disk.files.any((_, bytes) => {
    bytes.contains(hash.be_bytes()[1..]) or bytes.contains(hash.le_bytes()[..7])
  }))
}

fn keys_used_for(visitors: [Str]) -> List<Key> {
  drawn_keys().filter(key => visitors.any(visitor => is_in_files(visitor, key)))
}

test "each site hashes IDs under a random key of its own, which is never shown" {
  with_server(() => {
    ann = sign_up("ann")
    sites = [add_site(ann), add_site(ann)]
    visitors = ["a", "b", "c", "d"]
    for site in sites {
      _ = post_views(add_server(ann, site), visitors.map(visitor => view_of(visitor, "01T08:00")))
    }

    keys = keys_used_for(visitors)
    expect keys.size == 2

    for path in ["/sites", sites[0], sites[1]] {
      reply = ann.get(path)
      for key in keys {
        expect not reply.contains(codec.hex(key)) and not reply.contains(codec.base64(key))
      }
    }
  })
}

test "a visitor is the same one after a restart" {
  with_server(() => {
    ann = sign_up("ann")
    site = add_site(ann)
    server = add_server(ann, site)
    _ = post_views(server, [view_of("a", "01T08:00")])
    kill()
    start([])
    _ = post_views(server, [view_of("a", "01T08:10")])
    expect total_of(ann.get("{site}/report")) == "2 1 0 ~1"
  })
}

test "a day after a day closes, the files have its figures but no visitor's hash" {
  crashes = each(false, true)
  with_server(() => {
    ann = sign_up("ann")
    site = add_site(ann)
    server = add_server(ann, site)

    // That's too many for one step of closing.
    for batch in 0..2 {
      views = List.filled_by(600, i => view_of("v{batch * 600 + i}", "01T08:00"))
      _ = post_views(server.with_header("idempotency-key", "{batch}"), views)
    }

    [key] = keys_used_for(["v0", "v1", "v2", "v3"]) else panic("one key is used")
    sample = List.filled_by(24, i => "v{i * 50}")
    total = total_of(ann.get("{site}/report"))
    set_clock("02T23:59")
    expect sample.count(visitor => is_in_files(visitor, key)) >= 20

    set_clock("03T00:00")
    if crashes {
      power_loss()
      start([])
    }

    wait(24h)
    expect not sample.any(visitor => is_in_files(visitor, key))
    expect total_of(ann.get("{site}/report")) == total
  })
}
