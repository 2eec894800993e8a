// What the tests of several modules share.

import ./fairturns { Cost, Job, Scheduler, Weight }

pub const second = 1000

// What the random runs of one customer's batches draw from. A run may use just the first few costs.
pub const batch_count = 4
pub const batch_weights: [Weight] = [1, 1, 2, 7, 1000, 2_200_000_000, 3_000_000_000, 0xffff_ffff]
pub const costs: [Int] = [1, 2, 3, 40, 1000, 60_000]

pub fn farm_of(weights: [(Str, Weight)]) -> Scheduler {
  var farm = Scheduler.new()
  for (name, weight) in weights { farm.set_weight(name, weight) }
  farm
}

// Submits a customer's jobs, with the ids "NAME 0", "NAME 1" and so on, and names no batch.
pub fn submit_many(edit farm: Scheduler, name: Str, count: Int, cost: Cost) {
  for at in 0..count { farm.submit(name, "{name} {at}", cost) }
}

// Submits jobs to a batch of Ann's, with the ids "BATCH 0", "BATCH 1" and so on.
pub fn fill(edit farm: Scheduler, batch: Str, count: Int, cost: Cost) {
  for at in 0..count { farm.submit_to("ann", batch, "{batch} {at}", cost) }
}

pub fn hand_out(edit farm: Scheduler, count: Int) -> List<Job> {
  var jobs = List<Job>()
  for _ in 0..count { jobs.push(farm.next() else panic("the jobs ran out")) }
  jobs
}

// Hands out this job, and returns those that went before it.
pub fn hand_out_until(edit farm: Scheduler, id: Str) -> List<Job> {
  var jobs = List<Job>()
  loop {
    job = farm.next() else panic("{id} was never handed out")
    if job.id == id { return jobs }
    jobs.push(job)
  }
}

// Hands out all the jobs that are left.
pub fn drain(edit farm: Scheduler) -> List<Job> {
  var jobs = List<Job>()
  while farm.next() is some(job) { jobs.push(job) }
  jobs
}

pub fn ids_of(jobs: [Job]) -> List<Text> { jobs.map(job => copy job.id) }
