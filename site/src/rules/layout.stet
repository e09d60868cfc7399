// A scaffold of the player's own making, in whole centimeters. Its types hold every limit, so one
// that's read from a save or a link is within them too.
import json { Json }
import ./arc { ticks_per_second }
import ./crew { Post, Worker }
import ./obstacle { Obstacle, beam, bell }
import ./scaffold { Scaffold }

pub const min_right = 200
pub const max_right = 400
pub const max_up = 350
pub const max_offset = 2000
pub const min_side = 20
pub const max_side = 200
pub const max_timbers = 3
pub const min_period = 16
pub const max_period = 30

// How far a mason stands from the one before.
pub type Right = Int where min_right <= it <= max_right
pub type Up = Int where 0 <= it <= max_up
pub data Step { right: Right, up: Up }
pub data Stand { worker: Worker, step: Step }

// A timber's lower left corner and the bell's middle are measured from Hob's feet.
pub type Offset = Int where 0 <= it <= max_offset
pub type Side = Int where min_side <= it <= max_side
pub data Timber { x: Offset, y: Offset, width: Side, height: Side }

// The tenths of a second that the bell takes to come back.
pub type Period = Int where min_period <= it <= max_period and it % 2 == 0
pub data HungBell { x: Offset, y: Offset, period: Period }

// `stands` has everyone after Hob, who is always first and has no step.
pub data Layout { stands: List<Stand>, timbers: List<Timber> = [], bell: HungBell? = none }
  where is_a_crew(stands) and timbers.size <= max_timbers

pub Layout is Json

fn is_a_crew(stands: [Stand]) -> Bool {
  claim result
    == (stands.last()?.worker == :hugh and every later, stand in stands {
      stand.worker != :hob and every earlier in 0..later { stands[earlier].worker != stand.worker }
    })

  for i, stand in stands {
    if stand.worker == :hob or stands[..i].any(other => other.worker == stand.worker) {
      return false
    }
  }

  stands.last()?.worker == :hugh
}

// The porch's.
pub fn Layout.starting() -> Layout {
  Layout {
    stands: [
      Stand { worker: :agnes, step: Step { right: 280, up: 220 } },
      Stand { worker: :hugh, step: Step { right: 270, up: 220 } },
    ],
  }
}

// Who throws to the mason at `stands[index]`.
pub fn Layout.thrower(self, index: Int) -> Worker {
  if index == 0 { :hob } else { @stands[index - 1].worker }
}

pub fn Layout.posts(self) -> List<Post> {
  // Each mason is their step from the one before, so a change of step carries the later ones along.
  claim result.size == @stands.size + 1 and result[0] == Post { worker: :hob, x: 0, y: 0 }
  claim every i, stand in @stands {
    result[i + 1].worker == stand.worker
      and result[i + 1].x == result[i].x + stand.step.right
      and result[i + 1].y == result[i].y + stand.step.up
  }

  var posts: List<Post> = [Worker.hob.at(0, 0)]
  for i, stand in @stands {
    posts.push(stand.worker.at(posts[i].x + stand.step.right, posts[i].y + stand.step.up))
  }

  posts
}

pub fn Layout.scaffold(self) -> Scaffold {
  claim result.throwers() == @stands.size

  // "Fell short" and "Went over" mean what they say only for a catcher who's ahead of the thrower.
  claim every i in 1..result.masons.size {
    result.masons[i - 1].release_point().x
      < result.masons[i].grasp().center.x - result.masons[i].reach
  }

  var obstacles = @timbers.map(it => beam(it.x, it.y, it.x + it.width, it.y + it.height))
  if @bell is some(hung) { obstacles.push(hung.obstacle()) }
  Scaffold { masons: @posts().map(post => post.mason()), obstacles }
}

// Like the spire's, it starts a load in the middle of its sweep, on its way to the left.
fn HungBell.obstacle(self) -> Obstacle {
  swing_ticks = @period * ticks_per_second / 20
  bell(@x, @y, swing_ticks: swing_ticks, head_start: swing_ticks)
}

// The order in which the timbers were put up makes no difference.
pub fn Layout.is_same_as(self, other: Layout) -> Bool {
  @stands == other.stands and @bell == other.bell and @sorted_timbers() == other.sorted_timbers()
}

fn Layout.sorted_timbers(self) -> List<Timber> {
  @timbers.sorted_by(timber => (timber.x, timber.y, timber.width, timber.height))
}

pub fn Layout.has(self, worker: Worker) -> Bool {
  worker == :hob or @stands.any(stand => stand.worker == worker)
}

// Those who stand between Hob and Hugh.
pub fn Layout.middle(self) -> List<Stand> { @stands[..@stands.size - 1] }

pub fn Layout.with_middle(self, middle: [Stand]) -> Layout {
  Layout { ..self, stands: middle + [@stands[@stands.size - 1]] }
}

pub fn Layout.with_newcomer(self, worker: Worker) -> Layout {
  @with_middle(@middle() + [Stand { worker, step: Step { right: 280, up: 220 } }])
}

pub fn Layout.without(self, worker: Worker) -> Layout {
  @with_middle(@middle().filter(stand => stand.worker != worker))
}

pub fn Layout.with_step(self, index: Int, step: Step) -> Layout {
  var stands = copy @stands
  stands[index].step = step
  Layout { ..self, stands }
}

// New timbers go side by side, each in the first place that no other has.
pub fn Layout.with_new_timber(self) -> Layout {
  places =
    List.filled_by(max_timbers, i => Timber { x: 60 + 150 * i, y: 560, width: 120, height: 25 })
  timber = places.first_where(place => not @timbers.has(place)) else panic("there's no room")
  Layout { ..self, timbers: @timbers + [timber] }
}

pub fn Layout.with_timber(self, index: Int, timber: Timber) -> Layout {
  var timbers = copy @timbers
  timbers[index] = timber
  Layout { ..self, timbers }
}

pub fn Layout.without_timber(self, index: Int) -> Layout {
  Layout { ..self, timbers: @timbers[..index] + @timbers[index + 1..] }
}

pub fn Layout.with_bell(self, bell: HungBell?) -> Layout { Layout { ..self, bell } }

pub const new_bell = HungBell { x: 200, y: 470, period: 24 }
