// Arranges a mix's pulses into dosing steps.
import ./dose { Pulses, Step }
import ./farm { Farm }
import ./rules
import ./units { Name }

// `pulses` has a count for each of the farm's stocks. In the tables' order, each stock goes into
// the first step that has nothing incompatible with it.
pub fn arrange(farm: Farm, pulses: [Int]) -> List<Step> {
  require pulses.size == farm.stocks.size
  claim rules.has_sound_steps(result, farm)

  var steps = List<Step>()
  for at, stock in farm.stocks {
    if pulses[at] == 0 { continue }

    if steps.find_where(step => can_join(step, stock.name, farm.incompatible)) is some(found) {
      steps[found][stock.name] = pulses[at]
    } else {
      var step = Map<Name, Pulses>()
      step[stock.name] = pulses[at]
      steps.push(step)
    }
  }

  steps
}

// A pair counts whichever way round the grower wrote it.
fn can_join(step: Step, name: Name, incompatible: [(Name, Name)]) -> Bool {
  not incompatible.any(((first, second)) => {
    (first == name and step.has(second)) or (second == name and step.has(first))
  })
}
