// Wherever a load can be played.
import ./arc { ticks_per_second }
import ./crew { Post }
import ./job { Job }
import ./layout { Layout }
import ./scaffold { Scaffold }
import ./score { Score }

pub type Site = job(Job) | yard(Layout)

pub fn Site.name(self) -> Literal {
  match self {
    :job(job) => job.name
    :yard(_) => "yard"
  }
}

pub fn Site.title(self) -> Str {
  match self {
    :job(job) => job.title
    :yard(_) => "Yard"
  }
}

pub fn Site.brief(self) -> Str {
  match self {
    :job(job) => job.brief()
    :yard(_) => "Build a job of your own: drag the masons about, and add what you like. Lay all twenty on it, and you can send it to a friend."
  }
}

pub fn Site.posts(self) -> List<Post> {
  match self {
    :job(job) => job.posts()
    :yard(layout) => layout.posts()
  }
}

pub fn Site.scaffold(self) -> Scaffold {
  match self {
    :job(job) => job.scaffold()
    :yard(layout) => layout.scaffold()
  }
}

// The yard has no mortar, and so no stars.
pub fn Site.mortar_tick(self) -> Int? {
  match self {
    :job(job) => job.mortar_seconds * ticks_per_second
    :yard(_) => none
  }
}

pub fn Site.stars(self, score: Score) -> Int? { score.stars_by(try @mortar_tick()) }
