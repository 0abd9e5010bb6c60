// Starts the built program, takes two steps and quits. Whole screens are tested in src/view/.
import ./student { Student }

fn main() {
  var student = Student.new(none)
  student.expect_to_see(["(λx.λy.x y x) (y z)"])
  student.press("\r\r")
  student.wait_to_see("Finished", 10s)
  student.quit(10s)
}
