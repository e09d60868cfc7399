// The masons who can be put on a scaffold.
import json { Json }
import ./arc { Point, centimeter, decimeter_per_second }
import ./mason { Mason, Tiring, TurnTicks }

// A reach is in centimeters, and the fastest brick is in tenths of a meter a second.
pub table Worker | title: Str | role: Str | reach: Size | top_speed: Size | turn_ticks: TurnTicks
    | tiring: Tiring {
  hob    | "Hob"    | "hod carrier"  | 40 | 30 | 8  | 4
  agnes  | "Agnes"  | "journeywoman" | 44 | 30 | 20 | 4
  wat    | "Wat"    | "apprentice"   | 42 | 40 | 12 | 6
  osbert | "Osbert" | "old hand"     | 40 | 24 | 32 | 3
  maud   | "Maud"   | "carver"       | 34 | 30 | 18 | 4
  hugh   | "Hugh"   | "bricklayer"   | 42 | 29 | 22 | 1
}

pub Worker is Json

// Where a worker stands on one job, in centimeters.
pub data Post { worker: Worker, x: Int, y: Int }

pub fn Worker.at(self, x: Int, y: Int) -> Post { Post { worker: self, x, y } }

pub fn Post.mason(self) -> Mason {
  Mason {
    name: @worker.title,
    feet: Point.from_cm(@x, @y),
    reach: @worker.reach * centimeter,
    top_speed: @worker.top_speed * decimeter_per_second,
    turn_ticks: @worker.turn_ticks,
    tiring: @worker.tiring,
  }
}
