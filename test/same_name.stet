// Breaks one of two tests that share a name, in one report and then in a subfolder of two.
import io
import ./driver

const passing = "<testcase name='works' classname='test'/>"
const failing = "<testcase name='works' classname='test'><failure message='broken'/></testcase>"

fn main() {
  io.make_folders("reports/3@b")
  io.save("reports/1@a.xml", "<testsuites>{passing}{passing}</testsuites>")
  io.save("reports/2@b.xml", "<testsuites>{failing}{passing}</testsuites>")
  io.save("reports/3@b/one.xml", "<testsuites>{failing}</testsuites>")
  io.save("reports/3@b/two.xml", "<testsuites>{passing}</testsuites>")

  totals = "1 failed of 2:  1 new  0 longstanding  0 erratic"
  reason = "New: it last passed in 1, on revision a."
  driver.play([
    (totals, "\r\r"),
    (reason, "hh["),
    ("run 2 of 3", "\r\r"),
    (reason, ""),
    (totals, "q"),
  ])
}
