// Jobs that wait for room in the work queue. Labs take turns at the room that comes free.

// `turns` has each lab that has a job here, once.
pub type Backlog<J> { by_lab: Map<Text, Deque<J>>, turns: Deque<Text> }

pub fn Backlog.new<J>() -> Backlog<J> { Backlog { by_lab: Map(), turns: Deque() } }

pub fn Backlog.is_empty(self) -> Bool { @turns.is_empty() }

pub fn Backlog.add(edit self, lab: Str, take job: J) {
  if not @by_lab.has(lab) { @turns.push_back(lab) }
  @by_lab.get_or_insert(lab, Deque()).push_back(job)
}

// Offers each lab's oldest job in turn, until every lab has had one refused or has none left. The
// lab that was refused first has the next turn.
pub fn Backlog.hand_out<J, E>(edit self, offer: fn(Str, J) -> Bool fails E) fails E {
  var refused = Deque<Text>()
  while @turns.pop_front() is some(lab) {
    edit jobs = @by_lab.get(lab) else panic("a lab with a turn has a job")
    if not offer(lab, jobs[0]) {
      refused.push_back(lab)
      continue
    }

    _ = jobs.pop_front()
    if jobs.is_empty() { _ = @by_lab.swap_remove(lab) } else { @turns.push_back(lab) }
  }

  @turns = refused
}
