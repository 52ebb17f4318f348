// One model, and all the calls that have been opened on it.
//
// The work goes in rounds. In each, a few searches are narrowed by the pits that have been found so
// far, and then advance side by side on the helper threads.
import cores
import ./bounds { Bounds }
import ./model { Model, Price }
import ./pit { Pit }
import ./search { Search }

pub const max_calls = 500

// Each search takes memory for every block, and one that starts later starts narrower.
const max_running = 4

// It's unique because going back to a copy would lose calls, or answer them again.
pub unique type Study {
  pub readonly model: Model,
  waiting: List<Price> = [],  // in rising order
  running: List<Call> = [],
  finished: List<Pit> = [],
}
  claim every pit in @finished { pit.is_right_for(@model) }

  // However often a price is asked, it never takes more than one of the places for searches.
  claim every price: Price { @running.count(each => each.price == price) <= 1 }

// A call gets its search in its first round.
type Call { price: Price, search: Frozen<Search>? = none }

// `searched` is the number of blocks that other calls' pits had left undecided at the end.
pub data Answer { pit: Pit, searched: Size }

type Progress = paused(Frozen<Search>) | found(Answer)

pub data TooManyCalls {}

// The number of calls at this price that haven't been answered.
pub spec fn Study.owed(self, price: Price) -> Int {
  @waiting.count(other => other == price) + @running.count(call => call.price == price)
}

// The number of calls that have been opened, whether or not they've been answered.
pub spec fn Study.opened(self) -> Int { @waiting.size + @running.size + @finished.size }

pub fn Study.new(take model: Model) -> Study {
  claim result.model == model and result.opened() == 0
  claim every price: Price { result.owed(price) == 0 }

  Study { model }
}

pub fn Study.has_open_calls(self) -> Bool {
  claim if not result {
    every price: Price { @owed(price) == 0 }
  }

  claim if result {
    any price: Price { @owed(price) > 0 }
  }

  prove if not @waiting.is_empty() { @owed(@waiting[0]) > 0 }
  prove if not @running.is_empty() { @owed(@running[0].price) > 0 }
  not @waiting.is_empty() or not @running.is_empty()
}

pub fn Study.open(edit self, price: Price) {
  claim @model == old @model
  claim every other: Price {
    @owed(other) == (old self).owed(other) + Int(succeeds and other == price)
  }

  // Only a call after the 500th is refused.
  claim succeeds == ((old self).opened() < 500)
  claim @opened() == (old self).opened() + Int(succeeds)

  if @waiting.size + @running.size + @finished.size >= max_calls { fail TooManyCalls {} }
  @waiting.insert(@waiting.partition_point(other => other <= price), price)
}

// Gives each running search about `effort` blocks to look at, and returns those that finish.
pub fn Study.run_round(edit self, effort: Int) -> List<Answer> {
  claim @model == old @model and @opened() == (old self).opened()
  claim every answer in result { answer.pit.is_right_for(@model) }

  // A call stops being owed only by being answered, and nothing is answered that wasn't owed.
  claim every price: Price {
    (old self).owed(price) == @owed(price) + result.count(answer => answer.pit.price == price)
  }

  // No call is left waiting for a pit that has just been found.
  claim every answer in result { @owed(answer.pit.price) == 0 }

  while @running.size < max_running and not @waiting.is_empty() {
    invariant every price: Price { @owed(price) == (old self).owed(price) }

    @running.push(Call { price: @waiting.remove(@next_to_start()) })
  }

  progress = cores.map(@running, call => @advance(call, effort))

  var answers = List<Answer>(), unfinished = List<Call>()
  for index, call in @running {
    invariant unfinished.size + answers.size == index
    invariant every price: Price {
      @running[..index].count(each => each.price == price)
        == unfinished.count(each => each.price == price)
          + answers.count(answer => answer.pit.price == price)
    }

    match progress[index] {
      :paused(search) => unfinished.push(Call { price: call.price, search })
      :found(answer) => answers.push(answer)
    }
  }

  @running = unfinished
  @finished.append(answers.map(answer => answer.pit))
  answers
}

// The calls that have started cut the waiting ones into runs. This picks the middle of the longest
// run, whose answer narrows the most others.
fn Study.next_to_start(self) -> Size {
  started = @running.map(call => call.price) + @finished.map(pit => pit.price)
  runs = @waiting.chunks_by(price => started.count(other => other < price)).list()
  longest = runs.find_max_by(run => run.size) else panic("a call is waiting")
  runs[..longest].sum(run => run.size) + runs[longest].size / 2
}

fn Study.advance(self, call: Call, effort: Int) -> Progress {
  claim if result is :found(answer) {
    answer.pit.price == call.price and answer.pit.is_right_for(@model)
  }

  bounds = Bounds(@model, call.price, @finished)
  var search = if call.search is some(paused) {
    paused.value
  } else {
    Search(@model, call.price, bounds)
  }

  search.narrow(@model, bounds)
  if not search.advance(@model, effort) { return :paused(Frozen.of(search)) }

  found = pit.certify(@model, call.price, bounds, search.proposal(@model, bounds))
    else panic("a search ended with a pit that its flow doesn't support")
  :found(Answer { pit: found, searched: search.undecided.size })
}
