// One model, and all the calls that have been opened on it.
//
// The work goes in rounds. In each, a few searches are narrowed by the pits that have been found so
// far, and then advance side by side on the helper threads. All the calls that are open at one
// price share its search.
import cores
import ./bounds { Bounds }
import ./model { Model, Price }
import ./pit { Pit }
import ./search { Search }

pub const max_calls = 500

// Each search takes memory for every block, and one that starts later starts narrower.
const max_running = 4

// It's unique because going back to a copy would lose calls, or answer them again.
pub unique type Study {
  pub readonly model: Model,
  calls_opened: Int = 0,
  unanswered: List<Price> = [],  // one for each open call, in rising order
  running: List<Job> = [],
  finished: List<Pit> = [],
}
  claim every pit in @finished { pit.is_right_for(@model) }

  // However often a price is asked, it never takes more than one of the places for searches.
  claim every price: Price { @running.count(job => job.price == price) <= 1 }

// The work on one price. It gets its search in its first round.
type Job { price: Price, search: Frozen<Search>? = none }

pub data Answer {
  pit: Pit,
  searched: Size,        // how many blocks other calls' pits had left undecided at the end
  calls_answered: Size,  // all those that were open at its price
}

type Progress = paused(Frozen<Search>) | found(Pit, searched: Size)

spec fn Progress.is_right_for(self, model: Model, job: Job) -> Bool {
  match self {
    :paused(_) => true
    :found(found, _) => found.price == job.price and found.is_right_for(model)
  }
}

pub data TooManyCalls {}

// The number of calls at this price that haven't been answered.
pub spec fn Study.owed(self, price: Price) -> Int { @unanswered.count(other => other == price) }

// The number of calls that have been opened, whether or not they've been answered.
pub spec fn Study.opened(self) -> Int { @calls_opened }

spec fn answered_at(answers: [Answer], price: Price) -> Int {
  answers.sum(answer => if answer.pit.price == price { answer.calls_answered } else { 0 })
}

pub fn Study.new(take model: Model) -> Study {
  claim result.model == model and result.opened() == 0
  claim every price: Price { result.owed(price) == 0 }

  Study { model }
}

pub fn Study.has_open_calls(self) -> Bool {
  claim if not result {
    every price: Price { @owed(price) == 0 }
  }

  claim if result {
    any price: Price { @owed(price) > 0 }
  }

  prove if not @unanswered.is_empty() { @owed(@unanswered[0]) > 0 }
  not @unanswered.is_empty()
}

pub fn Study.open(edit self, price: Price) {
  claim @model == old @model
  claim every other: Price {
    @owed(other) == (old self).owed(other) + Int(succeeds and other == price)
  }

  // Only a call after the 500th is refused.
  claim succeeds == ((old self).opened() < 500)
  claim @opened() == (old self).opened() + Int(succeeds)

  if @calls_opened >= max_calls { fail TooManyCalls {} }
  @calls_opened += 1
  @unanswered.insert(@unanswered.partition_point(other => other <= price), price)
}

// Gives each running search about `effort` blocks to look at, and returns those that finish.
pub fn Study.run_round(edit self, effort: Int) -> List<Answer> {
  claim @model == old @model and @opened() == (old self).opened()
  claim every answer in result { answer.pit.is_right_for(@model) }

  // A call stops being owed only by being answered, and nothing is answered that wasn't owed.
  claim every price: Price {
    (old self).owed(price) == @owed(price) + answered_at(result, price)
  }

  // No call is left waiting for a pit that has just been found.
  claim every answer in result { @owed(answer.pit.price) == 0 }

  @start_jobs()
  @settle(cores.map(@running, job => @advance(job, effort)))
}

fn Study.start_jobs(edit self) {
  while @running.size < max_running and @next_to_start() is some(price) {
    @running.push(Job { price })
  }
}

// The prices that have started cut the waiting ones into runs. This picks the middle of the longest
// run, whose answer narrows the most others.
fn Study.next_to_start(self) -> Price? {
  claim if result is some(price) { @running.count(job => job.price == price) == 0 }

  var waiting = @unanswered.filter(price => not @running.any(job => job.price == price))
  waiting.dedup()
  started = @running.map(job => job.price) + @finished.map(pit => pit.price)
  runs = waiting.chunks_by(price => started.count(other => other < price))
  longest = try runs.max_by(run => run.size)
  longest[longest.size / 2]
}

fn Study.advance(self, job: Job, effort: Int) -> Progress {
  claim result.is_right_for(@model, job)

  bounds = Bounds(@model, job.price, @finished)
  var search = if job.search is some(paused) {
    paused.value
  } else {
    Search(@model, job.price, bounds)
  }

  search.narrow(@model, bounds)
  if not search.advance(@model, effort) { return :paused(Frozen.of(search)) }

  found = pit.certify(@model, job.price, bounds, search.proposal(@model, bounds))
    else panic("a search ended with a pit that its flow doesn't support")
  :found(found, search.undecided.size)
}

// Takes each running job's progress. Those that have found their pits end, and answer their calls.
fn Study.settle(edit self, progress: [Progress]) -> List<Answer> {
  proved require progress.size == @running.size
  proved require every index, job in @running { progress[index].is_right_for(@model, job) }
  claim every answer in result {
    answer.pit.is_right_for(@model) and @owed(answer.pit.price) == 0
  }

  claim every price: Price {
    (old self).owed(price) == @owed(price) + answered_at(result, price)
  }

  var answers = List<Answer>(), unfinished = List<Job>()
  for index, job in @running {
    invariant every price: Price {
      (old self).owed(price) == @owed(price) + answered_at(answers, price)
    }

    invariant every price: Price {
      unfinished.count(each => each.price == price)
        <= @running[..index].count(each => each.price == price)
    }

    match progress[index] {
      :paused(search) => unfinished.push(Job { price: job.price, search })
      :found(pit, searched) => {
        calls_answered = @unanswered.count(price => price == job.price)
        answers.push(Answer { pit, searched, calls_answered })
        @unanswered.retain(price => price != job.price)
      }
    }
  }

  @running = unfinished
  @finished.append(answers.map(answer => answer.pit))
  answers
}
