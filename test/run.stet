// Takes a few steps in the built program, and quits. Whole screens are tested in src/view/.
import ./student { Student }

fn check_no_arguments() {
  var student = Student.new(none)
  student.expect_to_see(["(λx.λy.x y x) (y z)"])
  student.press("\r\r")
  student.wait_to_see("Finished", 10s)
  student.quit(10s)
}

// This is the term that README.md begins with.
fn check_sum() {
  var student = Student.new("plus 2 3")
  student.expect_to_see(["(λm.λn.λf.λx.m f (n f x)) 2 3", "(λn.λf.λx.2 f (n f x)) 3"])
  student.press("\r")
  student.run(10s)
  student.expect_to_see(["λf.λx.f (f (f (f (f x)))) = 5 Finished", "6 ⋯ outermost"])
  student.quit(10s)
}

fn main() {
  check_no_arguments()
  check_sum()
}
