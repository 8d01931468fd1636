// Tests of broken text in a batch, through the running server.
import server/scenarios { Reply, TestClient }
import ./scenes {
  add_server, add_site, post_views, rows_of, sign_up, total_of, view_of, with_server,
}

with scenarios

// Posts views whose JSON needn't be UTF-8.
fn post_bytes(server: TestClient, views: [u8]) -> Reply {
  server.call_with_bytes("POST", "/views", concat([`{"views":[`, views, "]}"]))
}

const latin1_e: List<u8> = [0xe9]

test "broken text in an address or a referrer is read as U+FFFD" {
  with_server(() => {
    ann = sign_up("ann")
    site = add_site(ann)
    views = concat([
      `{"visitor":"a","url":"/good"},`,
      `{"visitor":"b","url":"/x","referrer":"https://www.google.com/search?q=\ud83d"},`,
      concat([`{"visitor":"c","url":"/caf`, latin1_e, `"},`]),
      `{"visitor":"d","url":"/\ud83d\ude00"},`,
      `{"visitor":"e","url":"/\\ud83d"}`,
    ])

    expect post_bytes(add_server(ann, site), views).body == `{"accepted":5,"refused":[]}`
    pages = ["/%5Cud83d", "/%F0%9F%98%80", "/caf%EF%BF%BD", "/good", "/x"]
    expect rows_of(ann.get("{site}/report?by=page")) == pages.map(page => "{page} 1 1 1 ~1")
    expect rows_of(ann.get("{site}/report?by=source&page=/x")) == ["search google 1 1 1 ~1"]
  })
}

test "a visitor that's null, missing or broken is refused by itself" {
  with_server(() => {
    ann = sign_up("ann")
    reply = post_views(add_server(ann, add_site(ann)), [
      `{"visitor":"g","url":"/"}`,
      `{"visitor":null,"url":"/"}`,
      `{"url":"/"}`,
      `{"visitor":"a\ud83d","url":"/"}`,
    ])

    expect reply.body
      == `{"accepted":1,"refused":[{"index":1,"reason":"bad_visitor"},`
        + `{"index":2,"reason":"bad_visitor"},{"index":3,"reason":"bad_visitor"}]}`
  })
}

// A piece of what a browser supplied.
type Piece = text(Text) | mark(u8) | first_half | second_half | whole_pair | latin1 | cut_emoji

// Each of these means something in an address, or in JSON that's read leniently.
const marks: List<Text> = [
  "/",
  "https://",
  "?utm_source=",
  "%",
  "\\",
  "ud83d",
  "\"",
  "/*",
  ",]",
  "NaN",
  "\u{0}",
]

// Its bytes inside a JSON string, and the text that they should be read as.
fn Piece.sent_and_read(self) -> (List<u8>, Text) {
  match self {
    :text(text) => {
      quoted = json.quote(text)
      (copy quoted.bytes[1..quoted.size - 1], text)
    }
    :mark(pick) => Piece.text(marks[pick % marks.size]).sent_and_read()
    :first_half => (copy `\ud83d`.bytes, "\u{fffd}")
    :second_half => (copy `x\uDE00`.bytes, "x\u{fffd}")  // The x keeps it from making a pair.
    :whole_pair => (copy `\ud83d\ude00`.bytes, "😀")
    :latin1 => (latin1_e, "\u{fffd}")
    :cut_emoji => (copy "😀".bytes[..3], "\u{fffd}")
  }
}

fn as_sent(pieces: [Piece]) -> List<u8> { pieces.flat_map(piece => piece.sent_and_read().0) }
fn as_read(pieces: [Piece]) -> Text { pieces.map(piece => piece.sent_and_read().1).join("") }

test "whatever a browser supplied counts as its mended text would, and costs no other view" (
  visitor: List<Piece>,
  path: List<Piece>,
  referrer: List<Piece>,
) {
  with_server(() => {
    ann = sign_up("ann")
    (site, twin) = (add_site(ann), add_site(ann))
    good = view_of("good", "01T08:00", "/good")
    at = `"at":"2027-03-01T08:00:00Z"`
    reply = post_bytes(
      add_server(ann, site),
      concat([
        concat([`{"visitor":"`, as_sent(visitor), `","url":"/",`, at, "},"]),
        concat([`{"visitor":"a","url":"/`, as_sent(path), `",`, at, "},"]),
        concat([`{"visitor":"b","url":"/","referrer":"`, as_sent(referrer), `",`, at, "},"]),
        good,
      ]),
    )

    twin_reply = post_views(add_server(ann, twin), [
      view_of(as_read(visitor), "01T08:00"),
      view_of("a", "01T08:00", "/{as_read(path)}"),
      view_of("b", "01T08:00", "/", as_read(referrer)),
      good,
    ])

    expect reply.status() == 200 and reply.body == twin_reply.body
    expect total_of(ann.get("{site}/report?page=/good")) == "1 1 1 ~1"

    // Each site hashes IDs under its own key, so their estimates needn't agree.
    for query in ["by=page", "by=source"] {
      expect rows_of(ann.get("{site}/report?{query}")).map(row => copy row.cut_last('~').0)
        == rows_of(ann.get("{twin}/report?{query}")).map(row => copy row.cut_last('~').0)
    }
  })
}

test "any other malformed batch gets 400 and saves nothing, with or without broken text" {
  with_server(() => {
    ann = sign_up("ann")
    site = add_site(ann)
    server = add_server(ann, site)
    for first in [`{"visitor":"a","url":"/"},`, `{"visitor":"a","url":"/\ud83d"},`] {
      for second in [
        `{"visitor":"b","url":"/","at":"yesterday"}`,
        `{"visitor":"b","url":"/","at":"2027-03-01T08:00:00Z\ud83d"}`,
        `{"visitor":"b","url":"/","at":"2027-03-01T08:00:00Zé"}`,
        `{"visitor":"b","url":"/","referrer\ud83d":""}`,
        `{"visitor":"b","url":"/","référrer":""}`,
        `{"visitor":"b","url":"/","referrer":NaN}`,
        `{"visitor":"b","url":"/","url":"/"}`,
        `{"visitor":"b","url":"/\ud83"}`,
        `{"visitor":"b","url":"/"},`,
        `{"visitor":"b","url":"/"} /* comment */`,
        `{"visitor":"b","url":"/"}é`,
        `{"visitor":"b","url":null}`,
        `{"visitor":"b"}`,
        `{"visitor":7,"url":"/"}`,
      ] {
        views = concat([first, second.bytes.replace("é", latin1_e)])
        expect post_bytes(server, views).status() == 400
      }
    }

    expect total_of(ann.get("{site}/report")) == "0 0 0 ~0"
  })
}
