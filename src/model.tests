// A slow, plain model of the puzzle, for the tests of other modules. It shares the program's types,
// but none of its logic.
import ./board { Board }
import ./choir { Lineup, Remark, Singer, Statement }
import ./facts { Fact }
import ./slips { Entry }

const heights = [3, 3, 3, 2, 2, 2, 1, 1, 1]
const columns = [1, 2, 3, 1, 2, 3, 1, 2, 3]

pub fn is_true(statement: Statement, spots: [Int]) -> Bool {
  (a, b) = (spots[statement.subject], spots[statement.object])
  is_related = match statement.relation {
    :beside => heights[a] == heights[b] and (columns[a] - columns[b]).abs() == 1
    :just_left => heights[a] == heights[b] and columns[a] + 1 == columns[b]
    :behind => heights[a] == heights[b] + 1 and columns[a] == columns[b]
    :below => heights[a] < heights[b]
  }

  if statement.is_denial { not is_related } else { is_related }
}

// Returns the lineups that fit the remarks and the facts, stopping at `limit` of them.
pub fn lineups(remarks: [Remark], known: [Fact], limit: Int) -> List<Lineup> {
  var found = List<Lineup>(), spots = List<Int>()
  for tenor in 0..9 { extend(remarks, known, tenor, limit, edit spots, edit found) }
  found
}

// `spots` has the places of the first few singers.
fn extend(
  remarks: [Remark],
  known: [Fact],
  tenor: Singer,
  limit: Int,
  edit spots: List<Int>,
  edit found: List<Lineup>,
) {
  if found.size >= limit { return }
  for Remark { speaker, statement } in remarks {
    is_settled = statement.subject < spots.size and statement.object < spots.size
    if is_settled and is_true(statement, spots) == (speaker == tenor) { return }
  }

  for fact in known {
    match fact {
      :stands(singer, allowed) => if singer < spots.size and not allowed.has(spots[singer]) {
        return
      }
      :tenor_among(singers) => if not singers.has(tenor) { return }
    }
  }

  if spots.size == 9 {
    var lineup = Lineup { spots: [0; 9], tenor }
    for singer, spot in spots { lineup.spots[singer] = spot }
    found.push(lineup)
    return
  }

  for spot in 0..9 {
    if spots.has(spot) { continue }
    spots.push(spot)
    extend(remarks, known, tenor, limit, edit spots, edit found)
    _ = spots.pop()
  }
}

// Returns each tile and mark that rules out the answer, alphabetically by singer.
pub fn slips_on(board: Board, answer: Lineup) -> List<Entry> {
  var found = List<Entry>()
  for singer in 0..9 {
    for spot in 0..9 {
      is_theirs = answer.spots[singer] == spot
      if board.tiles.spots[singer] == spot and not is_theirs { found.push(:tile(singer, spot)) }
      if board.pencil.excluded[singer].has(spot) and is_theirs {
        found.push(:cross_out(singer, spot))
      }
    }

    if board.pencil.altos.has(singer) and answer.tenor == singer { found.push(:alto_mark(singer)) }
    if board.pencil.tenor == singer and answer.tenor != singer { found.push(:tenor_mark(singer)) }
  }

  found
}

pub fn contradicts(conclusion: Fact, slip: Entry) -> Bool {
  match (conclusion, slip) {
    (:stands(who, spots), :tile(singer, spot)) =>
      (who == singer and not spots.list().has(spot)) or (who != singer and spots.list() == [spot])
    (:stands(who, spots), :cross_out(singer, spot)) => who == singer and spots.list() == [spot]
    (:tenor_among(singers), :alto_mark(singer)) => singers.list() == [singer]
    (:tenor_among(singers), :tenor_mark(singer)) => not singers.list().has(singer)
    else => false
  }
}
