// Turns a request's datagram into its reply's. Each is one JSON object.
import json { Json }
import ./advice { Plan }
import ./dose { Dose, Prediction, Step, WaterVolume }
import ./farm { Farm }
import ./rules
import ./tank { BadReading, Reading, Tank }
import ./units { Name, Strength, Volume }

// The controller chooses it, and the reply repeats it.
type RequestId = Int where it >= 0

// What has to be readable for a datagram to be answered at all. Only a reply has `advice`.
data Envelope is Json { id: RequestId, advice: Text? }

data Request is Json {
  id: RequestId,
  tank: Name,
  stage: Name,
  volume_l: Volume,
  mg_per_l: Map<Name, Strength>,
}

type Reply = dose(DoseReply) | drain(DrainReply) | refused(Refusal)
Reply is Json { tag = :member("advice") }

data DoseReply {
  id: RequestId,
  water_l: WaterVolume,
  steps: List<Step>,
  predicted: Prediction,
  on_target: Bool,
}

data DrainReply { id: RequestId, drain_l: Volume, down_to_l: Volume }
data Refusal { id: RequestId, error: ErrorCode, detail: Text? = none }

type ErrorCode = bad_request | unknown_tank | unknown_stage | unknown_nutrient | missing_nutrient

// Returns none for a datagram that isn't a request. If replies were answered, one forged datagram
// could set two servers refusing each other forever.
pub fn answer(farm: Farm, datagram: [u8]) -> Text? {
  envelope = try json.try_decode<Envelope>(try datagram.utf8())
  if envelope.advice is not none { return none }

  json.encode(reply_to(farm, envelope.id, datagram))
}

fn reply_to(farm: Farm, id: RequestId, datagram: [u8]) -> Reply {
  Request { tank, stage, volume_l, mg_per_l, .. } = json.decode_strict<Request>(datagram) catch e {
    return :refused(Refusal { id, error: :bad_request, detail: "{e.path}: {e.reason}" })
  }

  found = Tank(farm, Reading { tank, stage, volume_l, mg_per_l }) catch e {
    return :refused(refusal(id, e))
  }

  advice_reply(farm, id, found)
}

fn advice_reply(farm: Farm, id: RequestId, tank: Tank) -> Reply {
  claim match result {
    :dose(reply) => rules.is_good_advice(farm, tank, :dose(Plan {
      dose: Dose { water_l: reply.water_l, steps: reply.steps },
      predicted: reply.predicted,
    })) and reply.on_target == rules.is_on_target(tank, reply.predicted.mg_per_l)
    :drain(reply) => rules.is_good_advice(farm, tank, :drain(reply.down_to_l))
      and reply.drain_l == tank.volume_l - reply.down_to_l
    :refused(_) => false
  }

  match advice.advise(farm, tank) {
    :dose(Plan { dose, predicted }) => {
      on_target = tank.is_on_target(predicted.mg_per_l)
      :dose(DoseReply { id, water_l: dose.water_l, steps: dose.steps, predicted, on_target })
    }
    :drain(down_to_l) => :drain(DrainReply { id, drain_l: tank.volume_l - down_to_l, down_to_l })
  }
}

fn refusal(id: RequestId, problem: BadReading) -> Refusal {
  match problem {
    :unknown_tank => Refusal { id, error: :unknown_tank }
    :unknown_stage => Refusal { id, error: :unknown_stage }
    :unknown_nutrient(name) => Refusal { id, error: :unknown_nutrient, detail: name }
    :missing_nutrient(name) => Refusal { id, error: :missing_nutrient, detail: name }
  }
}
