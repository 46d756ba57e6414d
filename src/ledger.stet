// A match's bookkeeping: how each crossing ended, the pearls and the marks. The computer's own
// match, which sets the score to beat, is played here too.
import ./cards { Place }
import ./crossing { Crossing, Role }
import ./marks { Memory }
import ./river { Shore }
import ./scorecard { Row }
import ./scoring { Score }
import ./silence { Temper }

// A crossing that has ended. `total` is the match's pearls up to and including it, and they're kept
// nowhere else. Every ending tells the total, so adding it up afresh would slow a long match down.
pub data Entry { number: Int, heart: Place, shore: Shore, reading: Temper, total: Score }

pub type Ledger {
  pub readonly entries: List<Entry>,
  // What the crocodile has learned from the player's crossings, and what she has learned in the
  // computer's own match.
  pub readonly memory: Memory,
  pub readonly rival_memory: Memory,
}

pub fn Ledger.new() -> Ledger {
  Ledger { entries: [], memory: Memory.new(), rival_memory: Memory.new() }
}

// The pearls from the first `count` crossings.
fn Ledger.total_of(self, count: Int) -> Score {
  if count == 0 { Score {} } else { @entries[count - 1].total }
}

pub fn Ledger.total(self) -> Score { @total_of(@entries.size) }

// Enters a crossing that has just ended, and returns its pearls. Marks are given only with tempers.
pub fn Ledger.record(
  edit self,
  number: Int,
  crossing: Crossing,
  role: Role,
  temper: Temper,
  has_tempers: Bool,
) -> Score {
  // The scorecard gains this crossing's row, with the pearls that went into the total.
  claim @entries.size == old @entries.size + 1
  claim @row(@entries.size - 1) == Row {
    number,
    heart: crossing.deal.heart,
    shore: crossing.view.shore(),
    player: result.player,
    computer: result.computer,
    reading: crossing.view.reading,
  }

  claim @total() == (old self).total().plus(result)

  // No earlier row changes.
  claim every at in 0..old @entries.size {
    if (old self).row(at) returns earlier { @row(at) == earlier }
  }

  rival = scoring.self_play(crossing.deal, temper, @rival_memory.reading)
  score = scoring.of_crossing(crossing, rival, role)
  @entries.push(Entry {
    number,
    heart: crossing.deal.heart,
    shore: crossing.view.shore() else panic("they've landed"),
    reading: crossing.view.reading,
    total: @total().plus(score),
  })

  if has_tempers {
    @memory = @memory.after(crossing.steps)
    @rival_memory = @rival_memory.after(rival.steps)
  }

  score
}

fn Ledger.row(self, at: Int) -> Row {
  Entry { number, heart, shore, reading, total } = @entries[at]
  score = total.minus(@total_of(at))
  Row { number, heart, shore, player: score.player, computer: score.computer, reading }
}

pub fn Ledger.finished_rows(self) -> List<Row> { List.filled_by(@entries.size, at => @row(at)) }

// The computer's own play of the deal of a crossing that's under way.
pub fn Ledger.rival(self, crossing: Crossing, temper: Temper) -> Crossing {
  // A crossing is recorded as it ends, and the computer's reading is then the one for the next.
  proved require crossing.turn is not none

  scoring.self_play(crossing.deal, temper, @rival_memory.reading)
}
