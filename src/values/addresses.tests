import /src/pattern { Word, are_matched, pick, temp_roots }

const address_starts: List<Str> = [
  "GET /",
  "HEAD /",
  "POST /",
  "PUT /",
  "PATCH /",
  "DELETE /",
  "OPTIONS /",
  "TRACE /",
  "CONNECT /",
  "(GET   /",
  "Started POST \"/",
  "GET x.org:8080/",
  "http://x.org/",
  "at <HTTPS://x.org:8443/",
  "url=http://[::1]:80/",
  "git+https://ci@x.org/",
]

const address_steps: List<Str> = ["api/", "7/", "a:b/", "a,b/", "(a)/", "用户/", "?next=/", "#/"]

test "every word of an address keeps messages apart, whatever folders it goes through" (
  start: u8,
  steps: List<u8>,
  root: u8,
  one: Word,
  other: Word,
) {
  path = steps.map(step => pick(address_steps, step)).join("")
  folder = "{pick(address_starts, start)}{path}{pick(temp_roots, root)}"
  are_alike =
    pattern.of("{folder}{one.text()} failed") == pattern.of("{folder}{other.text()} failed")
  expect are_alike == (one.text() == other.text())
  expect pattern.of("{folder}users/7 failed") == pattern.of("{folder}users/42 failed")
}

test "any other path through tmp is temporary, even near an address" (start: u8, root: u8) {
  address = "{pick(address_starts, start)}api"
  head = each(
    "{address} wrote ",
    "{address}\n",
    "{address}\",\"file\":\"",
    "{address}，",
    "TARGET ",
    "NO_PUT ",
    "get ",
    "GET\n",
    "file://",
  )

  expect pattern.of("{head}{pick(temp_roots, root)}ab/x")
    == pattern.of("{head}{pick(temp_roots, root)}cd/y")
}

test "an address through tmp isn't a temporary path" {
  expect not are_matched("GET /api/tmp/users failed", "GET /api/tmp/orders failed")
  expect not are_matched(
    "no reply from https://x.org/tmp/users",
    "no reply from https://y.org/tmp/orders",
  )
  expect are_matched("can't open /home/ci/tmp/ab/x", "can't open /home/ci/tmp/cd/y")
}

test "a path through tmp is temporary if no method or scheme makes an address of it" {
  expect are_matched("no route /api/tmp/users", "no route /api/tmp/orders")
}
