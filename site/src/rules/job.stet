// The five jobs on the cathedral. Places are in centimeters from the first mason's feet.
import json { Json }
import ./crew { Post, Worker }
import ./mason { Aim, starting_aim }
import ./obstacle { Obstacle, beam, bell }
import ./scaffold { Pace, Plan, Scaffold }

// The third star is for laying every brick within `mortar_seconds`.
pub table Job | title: Str | mortar_seconds: Int | starting_pace: Pace {
  porch       | "Porch"    | 40                  | 24
  nave        | "Nave"     | 53                  | 20
  transept    | "Transept" | 40                  | 22
  belfry      | "Belfry"   | 48                  | 26
  spire       | "Spire"    | 58                  | 20
}

pub Job is Json

pub table Job.brief(self) -> Str {
  :porch    => "The crane is broken, so the bricks go up by hand. A brick is slow enough to catch only in the band at the top of its arc. Drag that into the next mason's ring."
  :nave     => "Young Wat tires quickly, so he has to start high. Old Osbert takes only the gentlest bricks, and won't be hurried."
  :transept => "The carpenters have left their timbers in the way. Send one brick under a beam, and lob the next over a post."
  :belfry   => "The crane broke with a bell on its rope. It comes back every 2.0 seconds, so find a pace that keeps time with it."
  :spire    => "All six masons, two timbers, and a bell that comes back every 2.4 seconds."
}

pub fn Job.posts(self) -> List<Post> {
  (hob, agnes, wat) = (Worker.hob, Worker.agnes, Worker.wat)
  (osbert, maud, hugh) = (Worker.osbert, Worker.maud, Worker.hugh)
  match self {
    :porch => [hob.at(0, 0), agnes.at(280, 220), hugh.at(550, 440)]
    :nave => [hob.at(0, 0), wat.at(370, 210), osbert.at(610, 440), hugh.at(900, 700)]
    :transept => [hob.at(0, 0), agnes.at(280, 250), wat.at(580, 380), hugh.at(850, 660)]
    :belfry => [
      hob.at(0, 0), maud.at(270, 230), agnes.at(530, 420), wat.at(890, 705), hugh.at(1140, 900),
    ]
    :spire => [
      hob.at(0, 0), wat.at(310, 150), maud.at(570, 370), osbert.at(820, 640), agnes.at(1100, 880),
      hugh.at(1380, 1130),
    ]
  }
}

fn Job.obstacles(self) -> List<Obstacle> {
  match self {
    :porch | :nave => []
    :transept => [beam(90, 405, 215, 430), beam(415, 330, 440, 505)]
    :belfry => [bell(598, 780, swing_ticks: 50, head_start: 80)]
    :spire => [
      beam(135, 90, 160, 265),
      beam(920, 1035, 1040, 1060),
      bell(1108, 1220, swing_ticks: 60, head_start: 60),
    ]
  }
}

pub fn Job.scaffold(self) -> Scaffold {
  Scaffold { masons: @posts().map(post => post.mason()), obstacles: @obstacles() }
}

// Every throw starts too weak, except that the very first shows what a good one looks like.
pub fn Job.starting_plan(self) -> Plan {
  var aims = List.filled(@posts().size - 1, starting_aim)
  if self == :porch { aims[0] = Aim { angle: 70, strength: 74 } }
  Plan { aims, pace: @starting_pace }
}

pub fn Job.next(self) -> Job? { Job.all.get(Int(self) + 1) }
