// Holds the jobs that are yet to happen, and the virtual time, which only moves when one is taken.

import ./time { Span }

// `order` counts the jobs that were scheduled earlier, and breaks ties between simultaneous ones.
data Entry<Job: Owned> { at: Span, order: Size, job: Job }

pub type Agenda<Job: Owned> {
  pub readonly now: Span = 0s,
  entries: Heap<Entry<Job>> = Heap(),
  scheduled_count: Size = 0,
}
  claim is_heap(@entries.items(), comes_first)
  claim every entry in @entries.items() { entry.at >= @now and entry.order < @scheduled_count }

fn comes_first<Job: Owned>(a: Entry<Job>, b: Entry<Job>) -> Bool {
  a.at < b.at or (a.at == b.at and a.order < b.order)
}

pub fn Agenda.new() -> Agenda<Job> {
  claim result.now == 0s and result.entries.size == 0

  Agenda {}
}

pub fn Agenda.size(self) -> Size { @entries.size }

pub fn Agenda.schedule(edit self, delay: Span, take job: Job) {
  spec added = Entry { at: old @now + delay, order: old @scheduled_count, job: old job }

  claim @now == old @now
  claim is_permutation(@entries.items(), (old @entries).items() + [added])

  @entries.push(Entry { at: @now + delay, order: @scheduled_count, job }, comes_first)
  @scheduled_count += 1
}

// Takes the job that's due first, and moves the time up to it.
pub fn Agenda.next(edit self) -> Job? {
  claim @now >= old @now
  claim (result is none) == (old @entries.size == 0)
  claim if result is some(job) {
    taken = (old @entries).items()[0]
    identical(job, taken.job)
      and @now == taken.at
      and is_permutation(@entries.items() + [taken], (old @entries).items())
      and every left in @entries.items() {
        left.at > taken.at or (left.at == taken.at and left.order >= taken.order)
      }
  }

  entry = try @entries.pop(comes_first)
  @now = entry.at
  entry.job
}

// Forgets the jobs that aren't wanted. The others keep their times and their order.
pub fn Agenda.retain(edit self, is_wanted: pure fn(Job) -> Bool uses nothing) {
  claim @now == old @now
  claim is_permutation(
    @entries.items(),
    (old @entries).items().filter(entry => is_wanted(entry.job)),
  )

  @entries.retain(entry => is_wanted(entry.job), comes_first)
}
