// Arranges a mix's pulses into dosing steps.
import ./dose { Pulses, Step }
import ./farm { Stock }
import ./rules
import ./units { Name }

// `pulses` has a count for each of `stocks`. In their order, each goes into the first step that has
// nothing incompatible with it.
pub fn arrange(stocks: [Stock], pulses: [Int], incompatible: [(Name, Name)]) -> List<Step> {
  require pulses.size == stocks.size
  claim every step in result {
    rules.keeps_apart(step, incompatible) and rules.names_only(step, stocks)
  }

  var steps = List<Step>()
  for at, stock in stocks {
    if pulses[at] == 0 { continue }

    if steps.find_where(step => can_join(step, stock.name, incompatible)) is some(found) {
      steps[found][stock.name] = pulses[at]
    } else {
      var step = Map<Name, Pulses>()
      step[stock.name] = pulses[at]
      steps.push(step)
    }
  }

  steps
}

// A pair counts whichever way round the grower wrote it.
fn can_join(step: Step, name: Name, incompatible: [(Name, Name)]) -> Bool {
  not incompatible.any(((first, second)) => {
    (first == name and step.has(second)) or (second == name and step.has(first))
  })
}
