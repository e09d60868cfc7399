// Wherever a load can be played.
import ./arc { ticks_per_second }
import ./challenge { Challenge }
import ./crew { Post }
import ./job { Job }
import ./layout { Layout }
import ./relay { played_out }
import ./scaffold { Scaffold }
import ./score { Score }

pub type Site = job(Job) | yard(Layout) | challenge(Challenge)

pub fn Site.name(self) -> Literal {
  match self {
    :job(job) => job.name
    :yard(_) => "yard"
    :challenge(_) => "challenge"
  }
}

pub fn Site.title(self) -> Str {
  match self {
    :job(job) => job.title
    :yard(_) => "Yard"
    :challenge(_) => "Challenge"
  }
}

pub fn Site.brief(self) -> Str {
  match self {
    :job(job) => job.brief()
    :yard(_) => "Build a job of your own: drag the masons about, and add what you like. Lay all twenty on it, and you can send it to a friend."
    :challenge(challenge) if challenge.mortar_seconds is not none => "Someone built this in their yard, and laid all twenty. They chose when the mortar sets, and finished in time."
    :challenge(_) => "Someone built this in their yard, and laid all twenty. The mortar sets at the very moment that they finished."
  }
}

pub fn Site.posts(self) -> List<Post> {
  match self {
    :job(job) => job.posts()
    :yard(layout) => layout.posts()
    :challenge(challenge) => challenge.design().layout.posts()
  }
}

pub fn Site.scaffold(self) -> Scaffold {
  match self {
    :job(job) => job.scaffold()
    :yard(layout) => layout.scaffold()
    :challenge(challenge) => challenge.design().layout.scaffold()
  }
}

// Their mortar may set at different times.
pub fn Site.is_same_challenge(self, other: Site) -> Bool {
  self is :challenge(one) and other is :challenge(two) and one.design() == two.design()
}

// The yard has no mortar, and so no stars.
pub fn Site.mortar_tick(self) -> Int? {
  match self {
    :job(job) => job.mortar_seconds * ticks_per_second
    :yard(_) => none
    :challenge(challenge) => challenge.mortar_tick()
  }
}

pub fn Site.stars(self, score: Score) -> Int? { score.stars_by(try @mortar_tick()) }

// Whatever a challenge is, its maker's plan fits it and earns three stars.
pub proof fn a_challenge_can_be_won(challenge: Challenge, other: Score) {
  spec site = Site.challenge(challenge)
  spec record = challenge.record
  claim record.design.plan.fits(site.scaffold())
  claim if record.design.score() returns _ {
    site.stars(Score.of(played_out(site.scaffold(), record.design.plan))) == 3
  }

  // So does any twenty that's laid by the chosen time, or by the maker's if none was chosen.
  claim (site.stars(other) == 3)
    == (other.laid == 20 and match challenge.mortar_seconds {
      some(seconds) => other.ticks <= seconds * 50
      none => other.ticks <= record.design.score().ticks
    })
}
