// Shares out stocks among takers, each of which accepts only some of them. Each taker in turn gets
// as much as it can. That may move earlier takers to other stocks, but never takes from their
// total.
//
// This is a maximum flow by shortest augmenting paths. It moves whole amounts, so its time doesn't
// grow with them. The graph library's flows have only 32-bit amounts, and no turns.

pub data Shares {
  held: List<Map<Int, Int>>,  // for each stock, how much each taker has of it, which may be 0
  got: List<Int>,             // each taker's total
  // Stuck takers hold all of every stock that they accept. Any that got too little is among them.
  is_stuck: List<Bool>,
}

// `level` is at most the number of takers that have to move to make room here. It only ever rises,
// which saves each search from repeating the last. `next` is the first neighbor that's worth
// trying.
data Mark { level: Int = 0, next: Int = 0 }

// The level of a taker or a stock that no moves can make room for, now or later.
const stuck = Int.max_value()

type Search {
  choices: [List<Int>],
  left: List<Int>,
  held: List<Map<Int, Int>>,
  takers: List<Mark>,
  stocks: List<Mark>,
  steps: Int = 0,  // the work done in this turn
}

// `choices` lists the stocks that each taker accepts, and `order` gives each taker one turn.
pub fn share(stocks: [Int], wants: [Int], choices: [List<Int>], order: [Int]) -> Shares {
  var search = Search {
    choices,
    left: copy stocks,
    held: List.filled(stocks.size, Map<Int, Int>()),
    takers: List.filled(wants.size, Mark {}),
    stocks: List.filled(stocks.size, Mark {}),
  }

  var got = List.filled(wants.size, 0)
  for taker in order { got[taker] = search.serve(taker, wants[taker]) }
  Shares { got, is_stuck: search.takers.map(mark => mark.level == stuck), held: take search.held }
}

// Returns how much the taker got.
fn Search.serve(edit self, taker: Int, wanted: Int) -> Int {
  // Each taker on the path is after a stock that the next one would have to leave.
  var path: List<Int> = [taker], got = 0, patience = 0
  @steps = 0
  while got < wanted and @takers[taker].level != stuck {
    last = path[path.size - 1]
    if @next_stock(last) is some(stock) {
      if @left[stock] > 0 {
        got += @shift(path, wanted - got)
        path.truncate(1)
      } else if @next_holder(stock) is some(holder) {
        path.push(holder)
      } else {
        @stocks[stock].raise()
      }
    } else {
      @takers[last].raise()
      if last != taker {
        path.truncate(path.size - 1)
      } else if @steps >= patience {
        // With no room in reach, levels would rise forever. Looking costs no more than the turn
        // has.
        @mark_if_stuck(taker, @steps)
        patience = 2 * @steps
      }
    }
  }

  got
}

fn Mark.raise(edit self) { self = Mark { level: @level + 1 } }

// Finds a stock that a taker accepts, and that's no farther from room than the taker is.
fn Search.next_stock(edit self, taker: Int) -> Int? {
  edit mark = @takers[taker]
  loop {
    @steps += 1
    stock = try @choices[taker].get(mark.next)
    if @stocks[stock].level <= mark.level { return stock }
    mark.next += 1
  }
}

// Finds a taker that has some of a stock, and is nearer to room than the stock is.
fn Search.next_holder(edit self, stock: Int) -> Int? {
  edit mark = @stocks[stock]
  while mark.next < @held[stock].size {
    @steps += 1
    holder = @held[stock].key_at(mark.next)
    if @held[stock].value_at(mark.next) > 0 and @takers[holder].level < mark.level { return holder }
    mark.next += 1
  }

  none
}

fn Search.target(self, taker: Int) -> Int { @choices[taker][@takers[taker].next] }

// Moves as much as it can along a path that ends at a stock with room, and returns how much.
fn Search.shift(edit self, path: [Int], wanted: Int) -> Int {
  with_room = @target(path[path.size - 1])
  var amount = min(wanted, @left[with_room])
  for at in 1..path.size { amount = min(amount, @held[@target(path[at - 1])][path[at]]) }

  @left[with_room] -= amount
  for at, taker in path {
    stock = @target(taker)
    @held[stock].get_or_insert(taker, 0) += amount
    if path.get(at + 1) is some(leaving) { @held[stock][leaving] -= amount }
  }

  amount
}

// Marks all that a taker can reach as stuck, if it finds within `limit` steps that none has room.
fn Search.mark_if_stuck(edit self, taker: Int, limit: Int) {
  var takers = Set.of([taker]), pending: List<Int> = [taker], stocks = Set<Int>(), steps = 0
  while pending.pop() is some(next) {
    for stock in @choices[next] {
      is_new = @stocks[stock].level != stuck and not stocks.has(stock)
      steps += if is_new { 1 + @held[stock].size } else { 1 }
      if @left[stock] > 0 or steps > limit { return }
      if not is_new { continue }
      stocks.add(stock)
      for holder, amount in @held[stock] {
        if amount > 0 and not takers.has(holder) {
          takers.add(holder)
          pending.push(holder)
        }
      }
    }
  }

  for reached in takers { @takers[reached].level = stuck }
  for reached in stocks { @stocks[reached].level = stuck }
}
