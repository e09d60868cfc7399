// What the page knows, and the ways in which the player can change it.
import ./rules/job { Job }

pub var job = Job.porch
pub live scaffold = @job.scaffold()

pub fn choose(job: Job) { @job = job }
