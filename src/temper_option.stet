// What `--temper` asks for. A match without the option has none.
import random
import ./silence { Temper }

pub type TemperOption = haggler | boaster | coward | secret

// The temper of the computer's monkey, for the whole match.
pub fn temper(option: TemperOption?, seed: Int) -> Temper {
  claim option is none or option == :secret or result.name == option?.name
  claim if option is none { result == :haggler }

  match option {
    none | some(:haggler) => :haggler
    some(:boaster) => :boaster
    some(:coward) => :coward
    some(:secret) => {
      // The deals take the seed's streams from 1 up, so this one leaves them alone.
      var rng = random.stream(seed, 0)
      Temper.all[rng.below(Temper.all.size)]
    }
  }
}
