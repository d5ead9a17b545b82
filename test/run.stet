// Drills down to a test in the built program, and steps back to an older run.
import io
import ./driver

fn main() {
  io.make_folders("reports")
  io.save("reports/1@aaa.xml", "<testsuite><testcase name='adds'/></testsuite>")
  failure = "<failure message='expected 4, got 3'/>"
  io.save("reports/2@bbb.xml", "<testsuite><testcase name='adds'>{failure}</testcase></testsuite>")

  driver.play([("1 new", "\r"), ("adds", "\r"), ("- 4", "hh["), ("Nothing failed", "q")])
}
