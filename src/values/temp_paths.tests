import /src/pattern { Word, expect_alike, pick, temp_roots }

test "temporary paths" {
  expect_alike(["/tmp/pytest-of-ci/pytest-3/a.db", "/var/tmp/x", "tmp/qzx", "/home/ci/_temp/é"])
  expect_alike(["/private/var/folders/zz/abc/T/tmpq_x", "/dev/shm/k"])
  expect pattern.of(`no C:\Users\a\AppData\Local\Temp\xq.tmp`)
    == pattern.of(`no C:\Windows\TEMP\other`)
  expect pattern.of("can't open /tmp/a.") == ["can't open ", "."]
}

test "a temporary folder of Windows is one with either separator" (name: u32) {
  folder = each("/Users/ci/AppData/Local/Temp/", "/Windows/Temp/", "/a/_temp/", "/tmp/")
  path = "{folder}x{Int(name).to_radix(36, 1)}".replace("/", each("/", `\`, `\\`))
  expect pattern.of("no 'C:{path}' here") == ["no 'C:", "' here"]
}

test "a temporary path doesn't take in the words that touch it" {
  pairs = [
    ("无法打开/tmp/a", "无法删除/tmp/a"),
    ("/tmp/a不存在", "/tmp/a被拒绝"),
    (`got 'wrote /tmp/a\nOK'`, `got 'wrote /tmp/a\nFAILED'`),
    ("GET /tmp/a?copy", "GET /tmp/a?delete"),
  ]
  for (one, other) in pairs { expect pattern.of(one) != pattern.of(other) }
}

const unspaced_words: List<Str> = ["打开", "ひらく", "エラー", "에서", "ไม่พบ", "ບໍ່ພົບ", "មិនមាន", "မရှိ"]

test "a pattern keeps the words of a language that puts no space around a path" (
  before: u8,
  root: u8,
  after: u8,
) {
  (head, tail) = (pick(unspaced_words, before), pick(unspaced_words, after))
  expect pattern.of("{head}{pick(temp_roots, root)}x7q/é.db{tail}") == [head, tail]
}

test "a pattern keeps what follows a path's last name" (word: Word) {
  tail = "{each(`\n`, `\t`, "?", "#", "&", "!", "*")}{word.text()}"
  expect pattern.of("in {each("/tmp/", "/dev/shm/")}x7q{tail}") == ["in ", tail]
}
