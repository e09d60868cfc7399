import ../fixtures/layouts { Sketch }
import ../rules/job { Job }
import ../rules/layout { HungBell, Layout, Timber }

fn shows(frame: Frame, x: Int, y: Int) -> Bool {
  frame.left <= F64(x) <= frame.left + frame.width
    and frame.top <= F64(-y) <= frame.top + frame.height
}

test "the frame holds the whole of any layout" (sketch: Sketch, timber: Timber, bell: HungBell) {
  layout = Layout { ..sketch.layout(), timbers: [timber], bell }
  frame = Frame.around(layout.scaffold())

  // The flag on the finished wall reaches farthest from a mason's feet.
  for post in layout.posts() {
    expect shows(frame, post.x - 90, post.y) and shows(frame, post.x + 212, post.y + 240)
  }

  expect shows(frame, timber.x, timber.y)
  expect shows(frame, timber.x + timber.width, timber.y + timber.height)
  expect shows(frame, bell.x - 112, bell.y - 32) and shows(frame, bell.x + 112, bell.y + 32)
}

test "a job's frame goes by its last mason alone, and leaves a corner for the result" {
  job = each(Job.all)
  last = job.posts()[job.posts().size - 1]
  (x, y) = (F64(last.x), F64(last.y))
  expect Frame.around(job.scaffold())
    == Frame { left: -270.0, top: -270.0 - y, width: x + 500.0, height: y + 315.0 }
  expect has_empty_corner(job.scaffold())
}

test "the result doesn't cover a timber that's high above Hob" {
  timber = Timber { x: 0, y: 600, width: 20, height: 20 }
  expect not has_empty_corner(Layout { ..Layout.starting(), timbers: [timber] }.scaffold())
}
