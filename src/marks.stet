// How the crocodile reads a monkey's habits. She's given only a crossing's steps, which are public,
// so she can't go by his temper, his heart or the cards that he kept back.
import ./cards { Topic }
import ./crossing { Step }
import ./silence { Pressure, Temper }

// What he did about a topic, and the hardest that he was pressed on it while its card was unshown.
pub type Conduct = shown(Pressure) | silent(Pressure)

pub fn conduct(steps: [Step], topic: Topic) -> Conduct {
  // The first turn is always a calm one.
  var heard: Pressure = :unheard, next: Pressure = :calm
  for step in steps {
    :silent(pressure) = step.view.clue(topic) else return :shown(next)
    heard = pressure
    next = step.view.pressure(topic)
  }

  :silent(heard)
}

pub data Marks { count: Size, temper: Temper }

pub table earned_by(conduct: Conduct) -> Marks? {
  :shown(:calm)    => Marks { count: 3, temper: :boaster }
  :shown(:afraid)  => Marks { count: 6, temper: :coward }
  :shown(:asked)   => Marks { count: 1, temper: :haggler }
  :silent(:afraid) => Marks { count: 1, temper: :haggler }
  else             => none
}

pub fn earned_text(conduct: Conduct) -> Text {
  marks = earned_by(conduct) else return "nothing"
  "{marks.count} for {marks.temper.name}"
}

// What she carries from one crossing to the next.
pub type Memory { totals: [Int; 3], pub readonly reading: Temper }
  // She never takes him for a temper that has fewer marks than another.
  claim every temper: Temper { @totals[Int(temper)] <= @totals[Int(@reading)] }

pub fn Memory.new() -> Memory {
  claim result.reading == :haggler and every temper: Temper { result.total(temper) == 0 }

  Memory { totals: [0; 3], reading: :haggler }
}

pub fn Memory.total(self, temper: Temper) -> Int { @totals[Int(temper)] }

pub fn Memory.totals_text(self) -> Text {
  Temper.all.map(temper => "{temper.name} {@total(temper)}").join(", ")
}

// Her memory once she has landed from a crossing with these steps.
pub fn Memory.after(self, steps: [Step]) -> Memory {
  // Each topic's marks are added once, to the temper that earned them.
  claim every temper: Temper {
    result.total(temper) == @total(temper) + Topic.all.sum(topic => count_for(temper, steps, topic))
  }

  // She changes her reading only for a temper with more marks, and then for the first such leader.
  claim result.reading == @reading or result.total(@reading) < result.total(result.reading)
  claim every temper: Temper {
    if result.reading != @reading and Int(temper) < Int(result.reading) {
      result.total(temper) < result.total(result.reading)
    }
  }

  var totals = @totals
  for topic in Topic.all {
    marks = earned_by(conduct(steps, topic)) else continue
    totals[Int(marks.temper)] += marks.count
  }

  var reading = @reading
  for temper in Temper.all {
    if totals[Int(temper)] > totals[Int(reading)] { reading = temper }
  }

  Memory { totals, reading }
}

spec fn count_for(temper: Temper, steps: [Step], topic: Topic) -> Int {
  if earned_by(conduct(steps, topic)) is some(marks) and marks.temper == temper {
    marks.count
  } else {
    0
  }
}
